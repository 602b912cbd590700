const five_a_day = Rate { copies: 70, days: 14 }

fn finding(copies: Copies) -> List<Line> { [Line { edition_id: 1, found: copies }] }

test "copies that a worker removes aren't taken, at that visit or the next" {
  swap_editions = [
    Line { edition_id: 1, found: 60, thrown_away: 10, returned: 50 },
    Line { edition_id: 2, found: 0, added: 75 },
  ]
  first = count(100, 10, none, swap_editions)
  expect first.taken == 40 and first.left_behind == 75 and first.stocked_days == 10
  expect count(first.left_behind, 10, none, finding(75)).taken == 0
}

test "a pocket that's found empty ran out when its usual rate says" {
  expect count(50, 14, five_a_day, finding(0)).empty_days == 4
  expect count(51, 14, five_a_day, finding(0)).empty_days == 3
  expect count(70, 14, five_a_day, finding(0)).empty_days == 0
  expect count(50, 14, five_a_day, finding(1)).empty_days == 0
  expect count(50, 14, five_a_day, finding(0)).stocked_days is none
}

test "the less the usual rate explains, the nearer to halfway a pocket ran out" {
  empty_days = [71, 100, 140, 700].map(left => count(left, 14, five_a_day, finding(0)).empty_days)
  expect empty_days == [0, 2, 3, 6]
  expect count(50, 14, Rate { copies: 0, days: 30 }, finding(0)).empty_days == 7
  expect count(50, 14, none, finding(0)).empty_days == 7
  expect count(50, 1, none, finding(0)).empty_days == 0
}

test "an empty pocket that the usual rate doesn't explain gives a faster one" {
  expect count(140, 14, five_a_day, finding(0)) is Count { taken: 140, stocked_days: some(11), .. }
  expect count(50, 14, none, finding(0)) is Count { taken: 50, stocked_days: some(7), .. }
}

test "a pocket that was left empty, or has gained copies, says nothing about the rate" {
  expect count(0, 14, five_a_day, []) is Count { taken: 0, empty_days: 14, stocked_days: none, .. }
  expect count(0, 0, none, []) is Count { taken: 0, empty_days: 0, stocked_days: none, .. }
  for opening in [0, 20] {
    gained = count(opening, 14, five_a_day, finding(30))
    expect gained is Count { taken: 0, empty_days: 0, stocked_days: none, left_behind: 30, .. }
  }
}

test "a pocket that runs out again is empty for a third of the gap, unless the estimate is more" {
  again = [(70, 14), (55, 14), (50, 14), (45, 14), (700, 14), (15, 3), (10, 2), (0, 14)].map(
    ((left, days)) => count(left, days, five_a_day, finding(0), had_run_out: true)
  )
  expect again.map(each => each.empty_days) == [4, 4, 4, 5, 6, 1, 0, 14]

  // A gap that the rate explains is measured only if its estimate was raised.
  expect again.map(each => each.stocked_days) == [10, 10, none, none, 8, 2, none, none]
  expect count(70, 14, five_a_day, finding(1), had_run_out: true).empty_days == 0
}

type Small = Int where 1 <= it <= 200

test "with steady demand, the estimate is what really happened" (
  opening: Small,
  days: Small,
  per_day: Small,
) {
  var left: Copies = opening, really_empty = 0
  for _ in 0..days {
    if left == 0 { really_empty += 1 }
    left = max(left - per_day, 0)
  }

  counted = count(opening, days, Rate { copies: per_day * 7, days: 7 }, finding(left))
  expect counted.empty_days == really_empty and counted.taken == opening - left
}
