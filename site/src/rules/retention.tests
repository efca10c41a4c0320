test "a busy March and April are fullest in the middle of April, and drain through June" {
  intake = Intake { before: 1, months: [1, 1, 3, 2, 1, 1, 1, 1, 1, 1, 1, 1] }
  expect most_held(intake, 45) == [45, 45, 105, 120, 105, 60, 45, 45, 45, 45, 45, 45]
}

test "a new stream fills, and one that falls silent begins the month full" {
  expect most_held(Intake { before: 0, months: List.filled(12, 1) }, 70)[..4] == [30, 60, 70, 70]
  expect most_held(Intake { before: 1, months: List.filled(12, 0) }, 70)[..4] == [70, 40, 10, 0]
}

type Small = Int where 0 <= it <= 9
type Kept = Int where 1 <= it <= 400

test "matches a plain queue of days" (before: Small, rates: [Small; 12], kept: Kept) {
  days_kept = each(kept, 1, 30, 3650)
  var queue = Deque<Int>(), held = before * days_kept, expected = List<Bytes>()
  for _ in 0..days_kept { queue.push_back(before) }
  for rate in rates {
    var most = held
    for _ in 0..30 {
      queue.push_back(rate)
      held += rate - (queue.pop_front() else panic("a day was just added"))
      most = max(most, held)
    }

    expected.push(most)
  }

  expect most_held(Intake { before, months: rates.map(rate => i128(rate)) }, days_kept) == expected
}
