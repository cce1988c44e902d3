// Why an organization's list of lenses only ever grows at its end.
part of state

// Each organization's grants are numbered 1, 2, 3 and so on. `State.rules` proves that every change
// keeps this true.
pub spec fn State.is_numbered(self) -> Bool {
  every name: Text {
    every number: Int {
      (@grants.row((name, number)) is not none) == (1 <= number <= @last_number(name))
    }
  }
}

pub proof fn new_state_is_numbered() { claim State {}.is_numbered() }

spec fn State.last_number(self, name: Str) -> Int { @grants.count_in(:under(name)) }

// Every grant of the earlier state is still there, with its terms. `State.rules` proves that too.
pub spec fn State.follows(self, earlier: State) -> Bool {
  every name: Text {
    every number: Int {
      if earlier.grants.row((name, number)) is some(grant) {
        @grants.row((name, number)) is some(kept) and kept.terms == grant.terms
      }
    }
  }
}

// The lenses of an organization's grants from 1 to `last`, in the order of their first use.
spec fn State.lenses_through(self, name: Str, last: Int) -> [Lens] {
  if last <= 0 or last > Int.max_value() { return [] }
  earlier = @lenses_through(name, last - 1)
  grant = @grants.row((name, last)) else return earlier
  if earlier.has(grant.terms.lens) { earlier } else { earlier + [grant.terms.lens] }
}

// However many changes come between, a later state only has more lenses at the end of the list.
pub proof fn lenses_only_grow(earlier: State, later: State, name: Str) {
  require earlier.is_numbered(), later.is_numbered(), later.follows(earlier)
  claim earlier.lenses(name).is_prefix_of(later.lenses(name))

  (was, now) = (earlier.last_number(name), later.last_number(name))
  prove if was > 0 { earlier.grants.row((name, was)) is not none }
  old_lenses_stay(earlier, later, name, was)
  new_lenses_come_last(later, name, was, now)
}

proof fn old_lenses_stay(earlier: State, later: State, name: Str, last: Int) {
  require earlier.is_numbered(), later.follows(earlier), last <= earlier.last_number(name)
  claim later.lenses_through(name, last) == earlier.lenses_through(name, last)

  if last > 0 { old_lenses_stay(earlier, later, name, last - 1) }
}

proof fn new_lenses_come_last(state: State, name: Str, first: Int, last: Int) {
  require 0 <= first <= last <= Int.max_value()
  claim state.lenses_through(name, first).is_prefix_of(state.lenses_through(name, last))

  if first < last { new_lenses_come_last(state, name, first, last - 1) }
}

proof fn numbers_count_up(rows: [(GrantKey, Grant)]) {
  require every i in 1..rows.size {
    ((_, earlier), _) = rows[i - 1]
    ((_, later), _) = rows[i]
    earlier < later
  }

  require every ((_, number), _) in rows { 1 <= number <= rows.size }
  claim every at, ((_, number), _) in rows { number == at + 1 }

  if rows.size > 0 { numbers_count_up(rows[..rows.size - 1]) }
}
