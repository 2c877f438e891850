fn fingerprint_of(scores: [Int]) -> Fingerprint {
  var fingerprint = Fingerprint.new()
  for score in scores { fingerprint = fingerprint.with_last(score) }
  fingerprint
}

test "removing scores from the front leaves no trace of them" (
  earlier: List<Int>,
  later: List<Int>,
) {
  var fingerprint = fingerprint_of(earlier + later)
  for score in earlier { fingerprint = fingerprint.without_first(score) }
  expect fingerprint == fingerprint_of(later)
}

test "a fingerprint is the same whichever end its scores were added at" (
  earlier: List<Int>,
  later: List<Int>,
) {
  var fingerprint = fingerprint_of(later)
  for score in reverse earlier { fingerprint = fingerprint.with_first(score) }
  expect fingerprint == fingerprint_of(earlier + later)
}

// These were worked out apart from this code, with whole powers and no limit on a number's size.
test "a fingerprint is the same in every run" {
  expect fingerprint_of([]).value == 1
  expect fingerprint_of([1, 2, 3]).value == 478_860_068_092_598_448
  expect fingerprint_of([Int.max_value(), Int.min_value(), -1]).value == 615_228_296_626_813_135
}

test "no two sequences of up to four awkward scores share a fingerprint" {
  (min, max) = (Int.min_value(), Int.max_value())
  scores = [0, 1, 2, 3, -1, -2, 1 << 31, 1 << 32, modulus, modulus + 1, -modulus, min, min + 1, max]
  var level: List<Fingerprint> = [Fingerprint.new()], all = copy level
  for _ in 0..4 {
    level = level.flat_map(shorter => scores.map(score => shorter.with_last(score)))
    all.extend(level)
  }

  expect Set.of(all.map(fingerprint => fingerprint.value)).size == all.size
}

test "no two runs of zeros share a fingerprint, with or without a 1 among them" {
  var seen = Set<Int>()
  for size in 0..100 {
    for one_at in -1..size {
      value = fingerprint_of(List.filled_by(size, at => if at == one_at { 1 } else { 0 })).value
      expect not seen.has(value)
      seen.add(value)
    }
  }
}

test "the Thue-Morse sequence and its opposite don't share a fingerprint" {
  bits = List.filled_by(1 << each(1..=14), at => at.count_ones() % 2)
  expect fingerprint_of(bits).value != fingerprint_of(bits.map(bit => 1 - bit)).value
}
