// Counts calls for the report. A wrapper's variants aren't the user's code, so the calls in a
// wrapper and in its variants count as those of whichever has the most.

// The first part of each key is the wrapper that's called.
pub type Tally {
  totals: Map<Text, Int> = Map(),
  by_host: Map<(Text, Text), Int> = Map(),
  by_origin: Map<(Text, Text), Int> = Map(),
}

pub fn Tally.new() -> Tally { Tally {} }

// `host` is the wrapper or the variant that the call is in, and `origin` the wrapper that that was
// made from, or itself. Both are empty for a call anywhere else.
pub fn Tally.add(edit self, wrapper: Text, host: Text, origin: Text) {
  @by_host.increment((wrapper, host))
  edit most = @by_origin.get_or_insert((wrapper, origin), 0)
  if @by_host[(wrapper, host)] > most {
    most += 1
    @totals.increment(wrapper)
  }
}

// It's none if there weren't any.
pub fn Tally.get(self, wrapper: Str) -> Int? { @totals.get(wrapper) }
