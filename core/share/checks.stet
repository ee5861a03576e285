// Checks the arguments of a step's calls, before anything is changed.

part of share

// Returns which of `receives` the label is for.
fn Share.check_label(self, label: Label) -> Int fails StepError {
  claim succeeds
    == (label.fingerprint == @fingerprint
      and label.receiver == @process
      and label.step == @step
      and label.first_field == @choice.first
      and @awaits(label.sender))
  claim if succeeds {
    0 <= result < @receives.size and @receives[result].sender == label.sender
  }

  claim never panics

  Label { sender, receiver, step, fingerprint, first_field } = label
  if fingerprint != @fingerprint { fail :other_fingerprint(@fingerprint, fingerprint) }
  if receiver != @process { fail :other_receiver(@process, receiver) }

  number = @receives.partition_point(bundle => bundle.sender < sender)
  if @receives.get(number)?.sender != sender { fail :unknown_sender(sender) }
  if @step != step { fail :other_step(@step, step) }
  if not @is_awaited[number] { fail :already_received(sender, step) }
  if first_field != @choice.first { fail :other_first_field(@choice.first, first_field) }
  number
}

fn Share.check_choice(self, choice: Choice) fails StepError {
  claim succeeds == choice.is_within(@fields)
  claim never panics

  Choice { first, count } = choice
  if first < 0 or count < 1 or count > @fields - first {
    fail :invalid_choice(first, count, @fields)
  }
}

fn Share.check_blocks<T: Plain>(self, blocks: [List<T>]) fails StepError {
  claim succeeds == @fits_blocks(blocks)
  claim never panics

  if blocks.size != @blocks.size { fail :block_count(@blocks.size, blocks.size) }
  for place, expected in @sizes {
    found = blocks[place].size
    if found != expected { fail :block_size(@blocks[place], expected, found) }
  }
}

fn Share.check_outbox<T: Plain>(self, choice: Choice, outbox: Outbox<T>) fails StepError {
  proved require choice.is_within(@fields)
  claim succeeds == @fits_outbox(choice, outbox)
  claim never panics

  proof bundles_allow_choice(self, choice)
  if outbox.bundles.size != @sends.size { fail :bundle_count(@sends.size, outbox.bundles.size) }
  for number, bundle in @sends { bundle.check_size(choice, outbox.bundles[number].size) }
  expected = @local.size_for(choice)
  if outbox.scratch.size != expected { fail :scratch_size(expected, outbox.scratch.size) }
}

spec fn Share.fits_blocks<T: Exact>(self, blocks: [List<T>]) -> Bool {
  blocks.size == @layouts.size
    and every place, layout in @layouts { blocks[place].size == layout.list_size() }
}

spec fn Share.fits_outbox<T: Plain>(self, choice: Choice, outbox: Outbox<T>) -> Bool {
  @fits_bundles(choice, outbox.bundles) and outbox.scratch.size == choice.count * @local.cell_count
}

spec fn Share.fits_bundles<T: Exact>(self, choice: Choice, bundles: [List<T>]) -> Bool {
  bundles.size == @sends.size
    and every number, bundle in @sends { bundles[number].size == choice.count * bundle.cell_count }
}
