import ./opening { always_open }

fn span(first: DayNumber, last: DayNumber) -> Span { Span { first, last } }

fn flat(cents: Size) -> Fees { Fees { booked: cents, changes: [] } }

// A bundle or more is in stock from day 10 to 19, and again from 30 until it's withdrawn on 40.
const spring = EditionHistory {
  bundle_size: 25,
  withdrawn_on: 40,
  moves: [Move { day: 10, change: 25 }, Move { day: 20, change: -1 }, Move { day: 30, change: 99 }],
}

test "empty days earn a credit only while there's a bundle that isn't withdrawn" {
  availability = Availability(span(0, 99), [spring])
  expect availability.credit(span(0, 99), always_open, flat(30), [span(0, 49)])
    == Credit { empty_days: 50, credited_days: 20, cents: 600 }

  credited = [9, 10, 19, 20, 29, 30, 39, 40].filter(day => {
    availability.credit(span(0, 99), always_open, flat(30), [span(day, day)]).credited_days == 1
  })

  expect credited == [10, 19, 30, 39]
}

test "any edition will do, but loose copies of two don't make a bundle" {
  summer = EditionHistory {
    bundle_size: 50,
    withdrawn_on: none,
    moves: [Move { day: 20, change: 49 }, Move { day: 45, change: 1 }],
  }

  availability = Availability(span(0, 99), [spring, summer])
  expect availability.credit(span(0, 99), always_open, flat(1), [
    span(20, 29),
    span(40, 49),
  ]).credited_days == 5
}

test "a day is credited once, and only if it's paid for and in the period" {
  whole = Availability(span(0, 99), [spring])
  expect whole.credit(span(0, 99), always_open, flat(1), [
    span(12, 15),
    span(10, 13),
    span(19, 18),
  ]).cents == 6
  expect whole.credit(span(12, 14), always_open, flat(1), [span(0, 99)]).cents == 3
  expect Availability(span(15, 31), [spring])
      .credit(span(0, 99), always_open, flat(1), [span(0, 99)]).cents
    == 7
  expect Availability(span(15, 3), [spring])
      .credit(span(0, 99), always_open, flat(1), [span(0, 99)]).cents
    == 0
  expect Availability(span(0, 99), [])
      .credit(span(0, 99), always_open, flat(1), [span(0, 99)]).cents
    == 0
}

test "each credited day earns the fee that held on it" {
  changes: List<NewFee> = [NewFee { from: 12, cents: 100 }, NewFee { from: 25, cents: 10_000 }]
  fees = Fees { booked: 1, changes }
  expect [11, 12, 24, 25].map(day => fees.on(day)) == [1, 100, 100, 10_000]
  expect Availability(span(0, 99), [spring]).credit(span(0, 99), always_open, fees, [span(0, 32)])
    == Credit { empty_days: 33, credited_days: 13, cents: 30_802 }
}

test "each paid day of the period is charged the fee that held on it, stocked or not" {
  changes: List<NewFee> = [NewFee { from: 12, cents: 100 }, NewFee { from: 14, cents: 0 }]
  fees = Fees { booked: 1, changes }
  period = Availability(span(10, 19), [])
  expect period.charge(span(0, 99), always_open, fees) == Charge { booked_days: 10, cents: 202 }
  expect period.charge(span(11, 12), always_open, fees) == Charge { booked_days: 2, cents: 101 }
  expect period.charge(span(19, 30), always_open, fees) == Charge { booked_days: 1, cents: 0 }
  expect period.charge(span(20, 30), always_open, fees) == Charge { booked_days: 0, cents: 0 }
}

test "a closed day is neither charged, empty nor credited" {
  period = Availability(span(5, 24), [spring])
  closed = Closed { spans: [span(-9, 5), span(12, 16), span(22, 500)] }
  expect period.charge(span(0, 99), closed, flat(30)) == Charge { booked_days: 11, cents: 330 }
  expect period.credit(span(0, 99), closed, flat(30), [span(0, 99)])
    == Credit { empty_days: 11, credited_days: 5, cents: 150 }
}
