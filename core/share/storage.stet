// Makes the lists that a step needs, and says how long they have to be.

part of share

// Makes a list of the right size for each of its blocks.
pub fn Share.new_blocks<T: Plain>(self, fill: T) -> List<List<T>> {
  claim @fits_blocks(result)

  new_lists(@sizes, fill, @is_worth_threads(@all_fields()))
}

// The lists that `start` packs. Keep them from one step to the next.
pub data Outbox<T: Plain> {
  // The values of each of a share's `sends`.
  bundles: List<List<T>>,

  // The cells that go between the share's own blocks pass through here. It's never sent.
  scratch: List<T>,
}

// Makes an outbox for steps with every field.
pub fn Share.new_outbox<T: Plain>(self, fill: T) -> Outbox<T> {
  claim @fits_outbox(@all_fields(), result)

  @make_outbox(@all_fields(), fill)
}

// Makes a list of the right size for each of its `receives`, for a transport to fill.
pub fn Share.new_inbox<T: Plain>(self, fill: T) -> List<List<T>> {
  claim result.size == @receives.size
    and every number, bundle in @receives { result[number].size == bundle.size }

  proof bundles_allow_choice(self, @all_fields())
  @make_lists(@receives, @all_fields(), fill)
}

// How many values each of its `sends` has in a step with this choice.
pub fn Share.send_sizes(self, choice: Choice) -> List<Size> fails StepError {
  claim succeeds == choice.is_within(@fields)
  claim if succeeds { are_sizes_of(result, @sends, choice) }
  claim never panics

  @check_choice(choice)
  proof bundles_allow_choice(self, choice)
  sizes_of(@sends, choice)
}

pub fn Share.receive_sizes(self, choice: Choice) -> List<Size> fails StepError {
  claim succeeds == choice.is_within(@fields)
  claim if succeeds { are_sizes_of(result, @receives, choice) }
  claim never panics

  @check_choice(choice)
  proof bundles_allow_choice(self, choice)
  sizes_of(@receives, choice)
}

// These two make storage for steps with this choice, or with another that has as many fields.
pub fn Share.new_outbox_for<T: Plain>(self, choice: Choice, fill: T) -> Outbox<T> fails StepError {
  claim succeeds == choice.is_within(@fields)
  claim if succeeds { @fits_outbox(choice, result) }

  @check_choice(choice)
  @make_outbox(choice, fill)
}

pub fn Share.new_inbox_for<T: Plain>(self, choice: Choice, fill: T) -> List<List<T>>
    fails StepError {
  claim succeeds == choice.is_within(@fields)
  claim if succeeds {
    are_sizes_of(result.map(values => values.size), @receives, choice)
  }

  @check_choice(choice)
  proof bundles_allow_choice(self, choice)
  @make_lists(@receives, choice, fill)
}

fn Share.make_outbox<T: Plain>(self, choice: Choice, fill: T) -> Outbox<T> {
  proved require choice.is_within(@fields)
  claim @fits_outbox(choice, result)

  proof bundles_allow_choice(self, choice)
  bundles = @make_lists(@sends, choice, fill)
  Outbox { bundles, scratch: List.filled(@local.size_for(choice), fill) }
}

// Makes a list for each bundle's values.
fn Share.make_lists<T: Plain>(self, bundles: [Bundle], choice: Choice, fill: T) -> List<List<T>> {
  proved require choice.is_within(@fields), every bundle in bundles { bundle.allows(choice) }
  claim result.size == bundles.size
    and every number, bundle in bundles { result[number].size == choice.count * bundle.cell_count }

  new_lists(sizes_of(bundles, choice), fill, @is_worth_threads(choice))
}

fn sizes_of(bundles: [Bundle], choice: Choice) -> List<Size> {
  proved require every bundle in bundles { bundle.allows(choice) }
  claim are_sizes_of(result, bundles, choice)
  claim never panics

  bundles.map(bundle => bundle.size_for(choice))
}

spec fn are_sizes_of(sizes: [Size], bundles: [Bundle], choice: Choice) -> Bool {
  sizes.size == bundles.size
    and every number, bundle in bundles { sizes[number] == choice.count * bundle.cell_count }
}
