// The edits that can be taken back, and those that can be redone.
import ./act { Act }

const max_edits = 100

// An edit that was taken back, with the act from just before it and the act that was given up.
pub data Undone { before: Act, given_up: Act }

pub type Edits {
  // The act just before each edit, oldest first.
  pub readonly done: List<Act> = [],
  // The last one is the next to be redone.
  pub readonly undone: List<Undone> = [],
}
  claim @done.size + @undone.size <= max_edits

pub fn Edits.new() -> Edits { Edits {} }

pub fn Edits.record(edit self, take before: Act) {
  claim @follows(old self, old before)

  @undone.clear()
  if @done.size == max_edits { _ = @done.remove(0) }
  @done.push(before)
}

// Whether this is `earlier` after one more edit, which was made to the act `before`.
pub spec fn Edits.follows(self, earlier: Edits, before: Act) -> Bool {
  // The last 100 are kept. That's spelled out, so that a slip in `max_edits` fails the proof.
  @done == earlier.done[max(earlier.done.size + 1 - 100, 0)..] + [before] and @undone.is_empty()
}

// Returns the act from just before the last edit.
pub fn Edits.take_back(edit self, take current: Act) -> Act? {
  claim result == (old @done).last()
  claim if result is some(before) {
    @done + [before] == old @done
      and @undone == old @undone + [Undone { before, given_up: old current }]
  } else {
    self == old self
  }

  before = try @done.pop()
  @undone.push(Undone { before, given_up: current })
  before
}

// Returns the act that the last `take_back` gave up.
pub fn Edits.redo(edit self) -> Act? {
  claim if (old @undone).last() is some(last) {
    result == last.given_up
      and @done == old @done + [last.before]
      and @undone + [last] == old @undone
  } else {
    result is none and self == old self
  }

  Undone { before, given_up } = try @undone.pop()
  @done.push(before)
  given_up
}
