fn steady(per_day: Size) -> Demand {
  Demand { starts_in: 0, days: none, to_fill: 0, rate: Rate { copies: per_day * 7, days: 7 } }
}

test "stock lasts until the pockets have used more than there is" {
  expect days_until_short(70, [steady(2), steady(5)]) == 11
  expect days_until_short(69, [steady(2), steady(5)]) == 10
  expect days_until_short(70, [Demand { ..steady(7), to_fill: 71 }]) == 0
}

test "a pocket with no rate is like the others" {
  unmeasured = Demand { ..steady(0), rate: none }
  expect days_until_short(90, [steady(2), steady(4), unmeasured]) == 11
  expect days_until_short(90, [unmeasured]) is none
}

test "the ended bookings' rates are averaged only if no other pocket has one" {
  unmeasured = Demand { ..steady(0), rate: none }
  ended = [Rate { copies: 2, days: 1 }, Rate { copies: 400, days: 100 }]
  expect days_until_short(90, [unmeasured], ended) == 31
  expect days_until_short(90, [steady(1), unmeasured], ended) == 46
  expect days_until_short(90, [steady(0), unmeasured], ended) is none
  expect days_until_short(90, [], ended) is none

  // A third is rounded up to 334 thousandths, and its average with 1,001 is rounded up to 668.
  thirds = [Rate { copies: 1, days: 3 }, Rate { copies: 1001, days: 1000 }]
  expect days_until_short(2003, [unmeasured], thirds) == 2999
}

test "only booked days use stock" {
  expect days_until_short(70, [Demand { ..steady(7), days: 10 }]) is none
  expect days_until_short(70, [Demand { ..steady(7), starts_in: 30, to_fill: 56 }]) == 33
  expect days_until_short(0, []) is none
  expect days_until_short(100_000_000, [steady(1)]) is none
}

type Few = Int where 0 <= it <= 40

test "it agrees with handing out the stock a day at a time" (
  hundreds: Few,
  bookings: List<(Few, Few, Few, Few)>,
) {
  var left: Int = hundreds * 100, short_on: Size? = none
  for day in 0..=80 {
    for (starts_in, days, to_fill, per_day) in bookings {
      if day == starts_in { left -= to_fill }
      if starts_in < day <= starts_in + days { left -= per_day }
    }

    if left < 0 and short_on is none { short_on = day }
  }

  demands = bookings.map(((starts_in, days, to_fill, per_day)) => {
    Demand { ..steady(per_day), starts_in, days, to_fill }
  })

  expect days_until_short(hundreds * 100, demands) == short_on
}
