// Runs a step: starts it, takes the bundles that arrive, and says how far it has got.

part of share

// Begins a step afresh: packs the outbox, and fills the borders between the share's own blocks.
// Returns a label for each of the outbox's bundles. The interiors may then be changed.
// `step` has to be higher than the last start's. With a choice, the step copies only those fields.
pub fn Share.start<T: Plain>(
  edit self,
  step: Int,
  edit blocks: [List<T>],
  edit outbox: Outbox<T>,
  choice: Choice? = none,
) -> List<Label> fails StepError {
  spec wanted = choice else Choice { first: 0, count: old @fields }
  claim succeeds
    == ((old self).may_start(step)
      and wanted.is_within(@fields)
      and @fits_blocks(old blocks)
      and @fits_outbox(wanted, old outbox))
  claim if succeeds {
    not (old @started).has(step) and @started == old @started + [step]
  }

  claim if fails {
    identical(self, old self) and identical(blocks, old blocks) and identical(outbox, old outbox)
  }

  claim @is_made_like(old self)
  claim if succeeds { @fits_blocks(blocks) and @fits_outbox(@choice, outbox) }
  claim if succeeds {
    @step == step and @choice == wanted and every bundle in @receives { @awaits(bundle.sender) }
  }

  claim if succeeds {
    result.size == @sends.size and every number, label in result {
      label.sender == @process
        and label.receiver == @sends[number].receiver
        and label.step == step
        and label.fingerprint == @fingerprint
        and label.first_field == wanted.first
    }
  }

  // freshness.stet explains these.
  claim if succeeds { @has_kept_other_fields(old blocks, blocks) }
  claim if succeeds { @has_filled_only(@process, old blocks, blocks) }
  claim if succeeds {
    every whole: List<List<T>> {
      if @has_interiors_of(whole, old blocks) {
        @is_fresh(whole, blocks) and every number, bundle in @sends {
          bundle.has_values_of(@choice, whole, outbox.bundles[number])
        }
      }
    }
  }

  claim never panics
  claim terminates

  if @step is some(last) and step <= last { fail :step_not_higher(last, step) }
  chosen = choice else @all_fields()
  @check_choice(chosen)
  @check_blocks(blocks)
  @check_outbox(chosen, outbox)

  @choice = chosen
  proof bundles_allow_choice(self, @choice)
  proof bundle_suits_blocks(self, @local, blocks)
  @pack_sends(blocks, edit outbox.bundles)
  @local.pack(@choice, blocks, @places, edit outbox.scratch)
  @local.unpack(@choice, outbox.scratch, @blocks, @places, proof_only(@layouts), edit blocks)

  @step = step
  @started = proof_only(@started + [step])
  @is_awaited.fill(true)
  proof start_is_done(self, outbox.bundles, outbox.scratch, old blocks, blocks)
  @sends.map(bundle => Label {
    sender: @process,
    receiver: bundle.receiver,
    step,
    fingerprint: @fingerprint,
    first_field: chosen.first,
  })
}

fn Share.pack_sends<T: Plain>(self, blocks: [List<T>], edit bundles: [List<T>]) {
  proved require @fits_blocks(blocks), @fits_bundles(@choice, bundles)
  claim @fits_bundles(@choice, bundles)
  claim every number, bundle in @sends { @has_packed(bundle, blocks, bundles[number]) }
  claim never panics

  proof bundles_allow_choice(self, @choice)
  prove every bundle in @sends { bundle.has_senders_in(blocks, @places) } by {
    bundle_suits_blocks(self, bundle, blocks)
  }

  each_list(edit bundles, @is_worth_threads(@choice), (number, edit values) => {
    invariant @fits_bundles(@choice, bundles)
      and every earlier in 0..number { @has_packed(@sends[earlier], blocks, bundles[earlier]) }

    @sends[number].pack(@choice, blocks, @places, edit values)
  })
}

// Fills the borders that one bundle is for. A refusal changes nothing, so a bundle that came early
// can be offered again once its step has started.
pub fn Share.receive<T: Plain>(edit self, label: Label, values: [T], edit blocks: [List<T>])
    fails StepError {
  claim succeeds
    == (label.fingerprint == @fingerprint
      and label.receiver == @process
      and label.step == old @step
      and label.first_field == (old @choice).first
      and (old self).awaits(label.sender)
      and (any bundle in @receives {
        bundle.sender == label.sender and @choice.count * bundle.cell_count == values.size
      })
      and @fits_blocks(old blocks))
  claim if fails { identical(self, old self) and identical(blocks, old blocks) }
  claim @is_made_like(old self)
    and @step == old @step
    and @choice == old @choice
    and @started == old @started
  claim if succeeds { @fits_blocks(blocks) }

  // So the same bundle is refused from now on, until the next start.
  claim if succeeds {
    every sender: Int {
      @awaits(sender) == ((old self).awaits(sender) and sender != label.sender)
    }
  }

  // freshness.stet explains these.
  claim if succeeds { @has_kept_other_fields(old blocks, blocks) }
  claim if succeeds { @has_filled_only(label.sender, old blocks, blocks) }
  claim if succeeds {
    every whole: List<List<T>> {
      if (old self).is_fresh(whole, old blocks) and any bundle in @receives {
        bundle.sender == label.sender and bundle.has_values_of(@choice, whole, values)
      } {
        @is_fresh(whole, blocks)
      }
    }
  }

  claim never panics
  claim terminates

  proof bundles_allow_choice(self, @choice)
  number = @check_label(label)
  @receives[number].check_size(@choice, values.size)
  @check_blocks(blocks)

  proof bundle_suits_blocks(self, @receives[number], blocks)
  @receives[number].unpack(@choice, values, @blocks, @places, proof_only(@layouts), edit blocks)
  @is_awaited[number] = false
  proof nothing_else_is_filled(self, @receives[number], values, old blocks, blocks)
  prove every whole: List<List<T>> {
    if (old self).is_fresh(whole, old blocks)
        and @receives[number].has_values_of(@choice, whole, values) {
      @is_fresh(whole, blocks)
    }
  } by {
    one_more_is_fresh(old self, self, @receives[number], whole, values, old blocks, blocks)
  }
}

// Lists the processes whose bundles have yet to arrive in this step, in ascending order.
pub fn Share.awaited(self) -> List<Int> {
  claim are_ascending(result) and every sender: Int { result.has(sender) == @awaits(sender) }
  claim never panics

  var senders = List<Int>()
  for number, bundle in @receives {
    invariant are_ascending(senders) and every sender: Int {
      senders.has(sender)
        == any earlier in 0..number { @receives[earlier].sender == sender and @is_awaited[earlier] }
    }

    if @is_awaited[number] { senders.push(bundle.sender) }
  }

  senders
}

// Lists the blocks whose connected borders are wholly filled in this step, in ascending order.
pub fn Share.ready(self) -> List<Int> {
  claim are_ascending(result) and every block: Int { result.has(block) == @is_ready(block) }
  claim never panics

  if @step is none { return [] }

  prove every number in 0..@receives.size {
    every block, _ in @receives[number].incoming { @owners.get(block) == @process }
  } by {
    filled_blocks_are_linked(self, @receives[number], block)
  }

  var is_waiting = List.filled(@blocks.size, false)
  for number, bundle in @receives {
    invariant every place, block in @blocks { is_waiting[place] == @waits_for_first(number, block) }

    if not @is_awaited[number] { continue }
    for filled, _ in bundle.incoming {
      invariant every place, block in @blocks {
        is_waiting[place]
          == (@waits_for_first(number, block)
            or (bundle.incoming.has(block) and not _rest.has(block)))
      }

      is_waiting[@places[filled]] = true
    }
  }

  prove every block in @blocks { @is_ready(block) == not is_waiting[@places[block]] } by {
    waiting_blocks_are_not_ready(self, block)
  }

  @blocks.filter(block => not is_waiting[@places[block]])
}

// Fails if a bundle is still awaited. It changes nothing, so the step can then go on.
pub fn Share.finish(self) fails StepError {
  claim fails == any sender: Int { @awaits(sender) }
  claim if fails :still_awaited(lowest) {
    @awaits(lowest) and every sender: Int {
      if @awaits(sender) { lowest <= sender }
    }
  }

  claim never panics

  if @is_awaited.find(true) is some(number) {
    prove @awaits(@receives[number].sender)
    fail :still_awaited(@receives[number].sender)
  }
}

spec fn Share.may_start(self, step: Int) -> Bool {
  every earlier in @started { earlier < step }
}

// Whether this process has a bundle for the share that hasn't been received since the last start.
spec fn Share.awaits(self, sender: Int) -> Bool {
  any number, bundle in @receives { bundle.sender == sender and @is_awaited[number] }
}

// Whether a step has started, and none of the block's border cells comes from an awaited process.
spec fn Share.is_ready(self, block: Int) -> Bool {
  opaque
  @step is not none and @owners.get(block) == @process and every link: Link {
    if has_link(@grid, link) and link.receiver == block {
      not (@owners.get(link.sender) is some(sender) and @awaits(sender))
    }
  }
}

// Whether the two differ in nothing but how far their steps have got.
spec fn Share.is_made_like(self, other: Share) -> Bool {
  identical(self, Share {
    ..other,
    step: @step,
    choice: @choice,
    is_awaited: @is_awaited,
    started: @started,
  })
}
