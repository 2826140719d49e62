fn at(seconds: Int) -> Moment { Moment.from_seconds(seconds) }

test "at first everything is one hole" {
  coverage = Coverage<Int>.new()
  expect coverage.holes(Range.all()) == [Range.all()]
  expect coverage.fetched_at(7) is none
}

test "each key has the time of the newest range that covers it" {
  var coverage = Coverage<Int>.new()
  coverage.add(Range.inclusive(2, 3), at(20))
  coverage.add(Range.inclusive(1, 5), at(10))
  coverage.add(Range.inclusive(3, 4), at(30))
  times = [0, 1, 2, 3, 4, 5, 6].map(key => coverage.fetched_at(key))
  expect times == [none, at(10), at(20), at(30), at(30), at(10), none]
}

test "holes are what's left of a window" {
  var coverage = Coverage<Int>.new()
  coverage.add(Range.inclusive(10, 20), at(1))
  coverage.add(Range { from: :before(90), to: :end }, at(2))
  expect coverage.holes(Range.all())
    == [Range { from: :start, to: :before(10) }, Range { from: :after(20), to: :before(90) }]
  expect coverage.holes(Range.inclusive(15, 50)) == [Range { from: :after(20), to: :after(50) }]
  expect coverage.holes(Range.inclusive(10, 20)).is_empty()
}

test "ranges of consecutive numbers leave no hole between them" {
  var coverage = Coverage<u64>.new()
  coverage.add(Range.inclusive(0, 50), at(1))
  coverage.add(Range.inclusive(51, 100), at(2))
  expect coverage.holes(Range.all()) == [Range { from: :after(100), to: :end }]
}

test "a range with no keys doesn't divide a hole" {
  var coverage = Coverage<Int>.new()
  coverage.add(Range { from: :after(5), to: each(:after(5), :before(6)) }, at(1))
  expect coverage.holes(Range.all()) == [Range.all()]
}

test "a refresh forgets the edges inside its range, unless a newer page is there" {
  var coverage = Coverage<Int>.new()
  for key in [2, 4, 6] { coverage.add(Range.inclusive(key, key), at(key)) }
  coverage.add(Range.inclusive(1, 9), at(5))
  expect [1, 2, 6, 7].map(key => coverage.fetched_at(key)) == [at(5), at(5), at(6), at(5)]
  coverage.add(Range.inclusive(1, 9), at(6))
  expect coverage.segments.map(segment => segment.from) == [:start, :before(1), :after(9)]
}

type Key = Int where 0 <= it <= 12

// A needless edge would be visited by each later range around it, and by each later request.
test "many ranges at once leave just the edges that adding the oldest first does" (
  ends: List<(Key, Key)>,
) {
  var in_turn = Coverage<Int>.new(), fetches = List<DatedRange<Int>>()
  for time, (a, b) in ends {
    range = Range.inclusive(Int(min(a, b)), Int(max(a, b)))
    in_turn.add(range, at(time))
    fetches.push(DatedRange { range, fetched_at: at(time) })
  }

  expect Coverage.of(each(fetches, fetches.reversed())).segments == in_turn.segments
}
