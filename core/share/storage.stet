// Makes the lists that a step needs, and says how long they have to be.

part of share

// Makes a list of the right size for each of its blocks.
pub fn Share.new_blocks<T: Plain>(self, fill: T) -> List<List<T>> {
  claim @fits_blocks(result)

  new_lists(@sizes, fill, @is_worth_threads(@all_fields()))
}

// The lists that `start` packs. Keep them from one step to the next.
pub data Outbox<T: Plain> {
  // The values of each of a share's `sends`.
  bundles: List<List<T>>,

  // The cells that go between the share's own blocks pass through here. It's never sent.
  scratch: List<T>,
}

pub fn Share.new_outbox<T: Plain>(self, fill: T) -> Outbox<T> {
  claim @fits_outbox(@all_fields(), result)

  proof bundles_allow_choice(self, @all_fields())
  bundles = new_lists(@sends.map(bundle => bundle.size), fill, @is_worth_threads(@all_fields()))
  Outbox { bundles, scratch: List.filled(@local.size, fill) }
}

// Makes a list of the right size for each of its `receives`, for a transport to fill.
pub fn Share.new_inbox<T: Plain>(self, fill: T) -> List<List<T>> {
  claim result.size == @receives.size
    and every number, bundle in @receives { result[number].size == bundle.size }

  new_lists(@receives.map(bundle => bundle.size), fill, @is_worth_threads(@all_fields()))
}

// How many values each of its `sends` has in a step with this choice.
pub fn Share.send_sizes(self, choice: Choice) -> List<Size> fails StepError {
  claim succeeds == choice.is_within(@fields)
  claim if succeeds { are_sizes_of(result, @sends, choice) }
  claim never panics

  @check_choice(choice)
  proof bundles_allow_choice(self, choice)
  @sends.map(bundle => bundle.size_for(choice))
}

pub fn Share.receive_sizes(self, choice: Choice) -> List<Size> fails StepError {
  claim succeeds == choice.is_within(@fields)
  claim if succeeds { are_sizes_of(result, @receives, choice) }
  claim never panics

  @check_choice(choice)
  proof bundles_allow_choice(self, choice)
  @receives.map(bundle => bundle.size_for(choice))
}

// These two make storage for steps with this choice, or with another that has as many fields.
pub fn Share.new_outbox_for<T: Plain>(self, choice: Choice, fill: T) -> Outbox<T> fails StepError {
  claim succeeds == choice.is_within(@fields)
  claim if succeeds { @fits_outbox(choice, result) }

  bundles = new_lists(@send_sizes(choice), fill, @is_worth_threads(choice))
  proof bundles_allow_choice(self, choice)
  Outbox { bundles, scratch: List.filled(@local.size_for(choice), fill) }
}

pub fn Share.new_inbox_for<T: Plain>(self, choice: Choice, fill: T) -> List<List<T>>
    fails StepError {
  claim succeeds == choice.is_within(@fields)
  claim if succeeds {
    are_sizes_of(result.map(values => values.size), @receives, choice)
  }

  new_lists(@receive_sizes(choice), fill, @is_worth_threads(choice))
}

spec fn are_sizes_of(sizes: [Size], bundles: [Bundle], choice: Choice) -> Bool {
  sizes.size == bundles.size
    and every number, bundle in bundles { sizes[number] == choice.count * bundle.cell_count }
}
