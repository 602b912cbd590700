const moves: List<Move> = [
  Move { day: 20, change: -70 },
  Move { day: 10, change: 100 },
  Move { day: 30, change: 500 },
]

test "stock is counted at the end of each day" {
  expect [9, 10, 19, 20, 30].map(day => on_hand(moves, day)) == [0, 100, 100, 30, 530]
  expect on_hand([], 10) == 0
}

test "a late record can't take copies that hadn't arrived, or that were used afterward" {
  expect not has_room_for(moves, Move { day: 9, change: -1 })
  expect has_room_for(moves, Move { day: 10, change: -30 })
  expect not has_room_for(moves, Move { day: 10, change: -31 })
  expect has_room_for(moves, Move { day: 30, change: -530 })
}
