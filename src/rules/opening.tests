const closed = Closed {
  spans: [
    Span { first: 3, last: 5 },
    Span { first: 6, last: 6 },
    Span { first: 9, last: 2_000_000 },
  ],
}

test "a closed day isn't counted, wherever the days begin and end" {
  expect [0, 3, 4, 7, 8, 9, 10].map(end => closed.open_days(1, end)) == [0, 2, 2, 2, 3, 4, 4]
  expect [2, 3, 6, 7, 8, 9].map(first => closed.open_days(first, 10)) == [3, 2, 2, 2, 1, 0]
  expect closed.open_days(4, 2_000_002) == 3 and always_open.open_days(4, 9) == 5
}

test "the last open days reach back past the closed ones" {
  expect [0, 1, 2, 3, 4].map(open => closed.days_back(12, open)) == [0, 4, 5, 10, 11]
  expect always_open.days_back(12, 4) == 4
}
