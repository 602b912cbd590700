test "a first statement covers the days that are asked for, once they're over" {
  expect next_days(none, from: 10, through: 99, today: 100) == Span { first: 10, last: 99 }
  expect next_days(none, from: 10, through: 10, today: 100) == Span { first: 10, last: 10 }
  expect next_days(none, from: none, through: 99, today: 100) fails :needs_from
  expect next_days(none, from: 11, through: 10, today: 100) fails :backwards
  expect next_days(none, from: 10, through: each(100, 101), today: 100) fails :not_over
}

test "a later statement starts the day after the last" {
  for from in [none, some(40)] {
    expect next_days(39, from, through: 40, today: 100) == Span { first: 40, last: 40 }
  }

  expect next_days(39, from: each(39, 41), through: 50, today: 100) fails :out_of_sequence
  expect next_days(39, from: none, through: each(38, 39), today: 100) fails :out_of_sequence
  expect next_days(39, from: 40, through: 39, today: 100) fails :backwards
  expect next_days(39, from: 41, through: 100, today: 100) fails :not_over
}

fn booked(period: Int, booking_id: Int, days: Int, fee_cents: Int = 0) -> Entry {
  Entry { period, booking_id, figures: Figures { booked_days: days, fee_cents } }
}

test "what's outstanding is each difference from all that's been stated, in order" {
  due = [booked(3, 1, 5), booked(2, 9, 7), booked(2, 1, 30, 900), booked(1, 1, 28)]
  stated = [booked(1, 2, 4), booked(1, 1, 30), booked(2, 1, 30, 800), booked(1, 1, -2)]
  now = outstanding(due, stated)
  expect now == [booked(1, 2, -4), booked(2, 1, 0, 100), booked(2, 9, 7), booked(3, 1, 5)]
  expect outstanding(due, now + stated).is_empty()
  expect outstanding([], []).is_empty()
}
