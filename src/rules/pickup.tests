const five_a_day = Rate { copies: 70, days: 14 }

fn finding(copies: Copies) -> List<Line> { [Line { edition_id: 1, found: copies }] }

test "copies that a worker removes aren't taken, at that visit or the next" {
  swap_editions = [
    Line { edition_id: 1, found: 60, thrown_away: 10, returned: 50 },
    Line { edition_id: 2, found: 0, added: 75 },
  ]
  first = count(100, swap_editions)
  expect first.taken == 40 and first.left_behind == 75
  expect estimate(100, first.found, 10, none).stocked_days == 10
  expect count(first.left_behind, finding(75)).taken == 0
}

test "a pocket that's found empty ran out when its usual rate says" {
  expect estimate(50, 0, 14, five_a_day).empty_days == 4
  expect estimate(51, 0, 14, five_a_day).empty_days == 3
  expect estimate(70, 0, 14, five_a_day).empty_days == 0
  expect estimate(50, 1, 14, five_a_day).empty_days == 0
  expect estimate(50, 0, 14, five_a_day).stocked_days is none
}

test "the less the usual rate explains, the nearer to halfway a pocket ran out" {
  empty_days = [71, 100, 140, 700].map(left => estimate(left, 0, 14, five_a_day).empty_days)
  expect empty_days == [0, 2, 3, 6]
  expect estimate(50, 0, 14, Rate { copies: 0, days: 30 }).empty_days == 7
  expect estimate(50, 0, 14, none).empty_days == 7
  expect estimate(50, 0, 1, none).empty_days == 0
}

test "an empty pocket that the usual rate doesn't explain gives a faster one" {
  expect count(140, finding(0)).taken == 140 and estimate(140, 0, 14, five_a_day).stocked_days == 11
  expect count(50, finding(0)).taken == 50 and estimate(50, 0, 14, none).stocked_days == 7
}

test "a pocket that was left empty, or has gained copies, says nothing about the rate" {
  expect count(0, []).taken == 0
  expect estimate(0, 0, 14, five_a_day) == Estimate { empty_days: 14, stocked_days: none }
  expect estimate(0, 0, 0, none) == Estimate { empty_days: 0, stocked_days: none }
  for opening in [0, 20] {
    expect count(opening, finding(30)) is Count { taken: 0, left_behind: 30, .. }
    expect estimate(opening, 30, 14, five_a_day) == Estimate { empty_days: 0, stocked_days: none }
  }
}

test "a pocket that runs out again is empty for a third of the gap, unless the estimate is more" {
  again = [(70, 14), (55, 14), (50, 14), (45, 14), (700, 14), (15, 3), (10, 2), (0, 14)].map(
    ((left, days)) => estimate(left, 0, days, five_a_day, had_run_out: true)
  )
  expect again.map(each => each.empty_days) == [4, 4, 4, 5, 6, 1, 0, 14]

  // A gap that the rate explains is measured only if its estimate was raised.
  expect again.map(each => each.stocked_days) == [10, 10, none, none, 8, 2, none, none]
  expect estimate(70, 1, 14, five_a_day, had_run_out: true).empty_days == 0
}

test "a count hands on what it left, whether it ran out, and any rate" {
  expect Carryover.after(found: 0, taken: 60, left_behind: 80, rate: Rate.over(70, 14))
    == Carryover { left_behind: 80, ran_out: true, rate: five_a_day }
  expect Carryover.after(found: 0, taken: 0, left_behind: 80, rate: Rate.over(0, 0))
    == Carryover { left_behind: 80 }
  expect not Carryover.after(found: 1, taken: 59, left_behind: 1, rate: none).ran_out
}

type Small = Int where 1 <= it <= 200

test "with steady demand, the estimate is what really happened" (
  opening: Small,
  days: Small,
  per_day: Small,
) {
  var left: Copies = opening, really_empty = 0
  for _ in 0..days {
    if left == 0 { really_empty += 1 }
    left = max(left - per_day, 0)
  }

  usual = Rate { copies: per_day * 7, days: 7 }
  expect estimate(opening, left, days, usual).empty_days == really_empty
  expect count(opening, finding(left)).taken == opening - left
}
