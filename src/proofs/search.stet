// Why the search misses nothing. Take any explanation, called `rows`. Working exactly gives its
// values as far as its next rounding, and one of the roundings that are tried there keeps what it
// keeps. So some branch of the search follows it to the end.
part of search

// Whether the rows are an explanation that begins with the search's first `done` values.
spec fn Search.can_reach(self, rows: [Row], done: Int) -> Bool {
  explains(rows, @calculation, @figure, @allowed)
    and 0 <= done <= rows.size
    and rows.size == @values.size
    and every at in 0..done { rows[at].kept == @values[at] }
}

// The first row from `first` on that a rounding changes, or else the number of rows.
spec fn next_rounded(rows: [Row], first: Int) -> Int {
  require 0 <= first <= rows.size
  decreases rows.size - first
  claim first <= result <= rows.size
  claim every at in first..result { rows[at].kept == rows[at].exact }
  claim if result < rows.size {
    rows[result].kept != rows[result].exact
      and rounding_count(rows[first..]) == 1 + rounding_count(rows[result + 1..])
  } else {
    rounding_count(rows[first..]) == 0
  }

  if first == rows.size or rows[first].kept != rows[first].exact { return first }
  next_rounded(rows, first + 1)
}

// Whether the first `done` values agree with the rows, up to their next rounding from `first` on.
spec fn Search.is_on_track(self, rows: [Row], first: Int, done: Int) -> Bool {
  require 0 <= first <= rows.size, done <= rows.size

  next = next_rounded(rows, first)
  @can_reach(rows, min(next, done)) and (next >= done or @values[next] == rows[next].exact)
}

// Whether the rows don't have just `count` roundings from `first` on. If they have more, the search
// has to know that a larger count is worth trying.
spec fn Search.has_ruled_out(self, rows: [Row], count: Int, first: Int) -> Bool {
  require 0 <= first <= rows.size

  needed = rounding_count(rows[first..])
  needed < count or needed > count and @has_placed_all
}

spec fn Search.has_same_goal(self, other: Search) -> Bool {
  @calculation == other.calculation
    and @figure == other.figure
    and @allowed == other.allowed
    and @values.size == other.values.size
    and @chosen.size == other.chosen.size
}

// Whether `tried` has what each of the roundings makes of the value.
spec fn has_results(tried: [Fraction], roundings: [Rounding], value: Fraction) -> Bool {
  every rounding in roundings {
    every kept: Fraction {
      if rounding.turns(value, kept) { tried.has(kept) }
    }
  }
}

// Whether `now` has at most `count` more roundings than `was`, and each new one is allowed.
spec fn adds_at_most(count: Int, was: [Rounding?], now: [Rounding?], allowed: [Rounding]) -> Bool {
  now.size == was.size
    and choice_count(now) <= choice_count(was) + count
    and every at in 0..now.size { now[at] == was[at] or is_among(now[at], allowed) }
}
