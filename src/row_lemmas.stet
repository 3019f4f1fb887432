// Lemmas about lists of rows that are in the order of their keys, as a table's are.

pub spec fn are_in_order<K: Exact + Ordered, V: Exact>(rows: [(K, V)]) -> Bool {
  every j in 0..rows.size {
    every i in 0..j { rows[i].0 < rows[j].0 }
  }
}

// Whether all that `pick` takes from a row of `some_rows`, it takes under the same key from
// `others`.
pub spec fn are_picked_from<K: Exact, V: Exact, U: Exact>(
  some_rows: [(K, V)],
  others: [(K, V)],
  pick: fn((K, V)) -> U?,
) -> Bool {
  every row in some_rows {
    pick(row) is none
      or any other in others { other.0 == row.0 and identical(pick(other), pick(row)) }
  }
}

// Rows that `pick` takes nothing from make no difference, wherever they come.
pub proof fn same_picks<K: Exact + Ordered, V: Exact, U: Exact>(
  a: [(K, V)],
  b: [(K, V)],
  pick: fn((K, V)) -> U?,
) {
  require are_in_order(a), are_in_order(b)
  require are_picked_from(a, b, pick), are_picked_from(b, a, pick)
  claim identical(a.filter_map(pick), b.filter_map(pick))
  decreases a.size + b.size

  if a.last() is some(row) and pick(row) is none {
    same_picks(a[..a.size - 1], b, pick)
  } else if b.last() is some(row) and pick(row) is none {
    same_picks(a, b[..b.size - 1], pick)
  } else if a.size > 0 and b.size > 0 {
    same_picks(a[..a.size - 1], b[..b.size - 1], pick)
  }
}

pub proof fn pick_then_filter<T: Exact, U: Exact>(
  rows: [T],
  pick: fn(T) -> U?,
  keep: fn(U) -> Bool,
  both: fn(T) -> U?,
) {
  require every row in rows {
    identical(both(row), if pick(row) is some(it) and keep(it) { some(it) } else { none })
  }

  claim identical(rows.filter_map(pick).filter(keep), rows.filter_map(both))

  if rows.size > 0 { pick_then_filter(rows[..rows.size - 1], pick, keep, both) }
}

pub proof fn same_results<T: Exact, U: Exact>(rows: [T], pick: fn(T) -> U?, other: fn(T) -> U?) {
  require every row in rows { identical(pick(row), other(row)) }
  claim identical(rows.filter_map(pick), rows.filter_map(other))

  if rows.size > 0 { same_results(rows[..rows.size - 1], pick, other) }
}

pub proof fn pick_twice<T: Exact, U: Exact, V: Exact>(
  rows: [T],
  first: fn(T) -> U?,
  second: fn(U) -> V?,
  both: fn(T) -> V?,
) {
  require every row in rows {
    identical(both(row), if first(row) is some(it) { second(it) } else { none })
  }

  claim identical(rows.filter_map(first).filter_map(second), rows.filter_map(both))

  if rows.size > 0 { pick_twice(rows[..rows.size - 1], first, second, both) }
}

pub proof fn pick_then_map<T: Exact, U: Exact, V: Exact>(
  rows: [T],
  pick: fn(T) -> U?,
  convert: fn(U) -> V,
  both: fn(T) -> V?,
) {
  require every row in rows {
    identical(both(row), if pick(row) is some(it) { some(convert(it)) } else { none })
  }

  claim identical(rows.filter_map(pick).map(convert), rows.filter_map(both))

  if rows.size > 0 { pick_then_map(rows[..rows.size - 1], pick, convert, both) }
}

pub proof fn picks_no_more<T: Exact, U: Exact>(
  rows: [T],
  fewer: fn(T) -> U?,
  more: fn(T) -> U?,
  counts: fn(U) -> Bool,
) {
  require every row in rows {
    if fewer(row) is some(it) and counts(it) { more(row) is some(also) and counts(also) }
  }

  claim rows.filter_map(fewer).count(counts) <= rows.filter_map(more).count(counts)

  if rows.size > 0 { picks_no_more(rows[..rows.size - 1], fewer, more, counts) }
}
