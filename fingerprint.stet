// A rolling hash of a sequence of scores, which can gain one at either end or lose one from the
// front in constant time. For the scores a, b and c, in that order, its value is
//
//     digit(a) + digit(b) * base + digit(c) * base^2 + base^3    (mod modulus)
//
// The last term marks the length, so that zeros count too.

// This is prime. Wrapping at 2^64 would be faster, but whatever the base, it gives one value to
// some regular patterns and their opposites (fingerprint.tests has one).
const modulus = (1 << 61) - 1

// The base is a primitive root, so its powers don't repeat in any queue. Otherwise it's arbitrary,
// as is the weight of a score's high half.
const base = 0x0d41_3ccc_fe77_9921
const base_inverse = 0x0f1a_3255_11a7_e76f
const high_weight = 0x176c_f5d0_b099_54e7

type Residue = Int where 0 <= it < modulus

internal type Fingerprint { internal readonly value: Residue, last_term: Residue }

// The fingerprint of no scores.
internal fn Fingerprint.new() -> Fingerprint {
  claim result.is_of([])

  Fingerprint { value: 1, last_term: 1 }
}

internal fn Fingerprint.with_last(self, score: Int) -> Fingerprint {
  claim result.value == (@value + @last_term * (digit(score) + base - 1)) % modulus
  claim result.last_term == @last_term * base % modulus

  // The last term becomes the score's, and a new one follows it.
  Fingerprint {
    value: reduced(@value + i128(@last_term) * (digit(score) + base - 1)),
    last_term: reduced(i128(@last_term) * base),
  }
}

internal fn Fingerprint.with_first(self, score: Int) -> Fingerprint {
  claim result.value == (@value * base + digit(score)) % modulus
  claim result.last_term == @last_term * base % modulus

  Fingerprint {
    value: reduced(i128(@value) * base + digit(score)),
    last_term: reduced(i128(@last_term) * base),
  }
}

// The score has to be the one at the front.
internal fn Fingerprint.without_first(self, score: Int) -> Fingerprint {
  claim result.value == (@value + modulus - digit(score)) * base_inverse % modulus
  claim result.last_term == @last_term * base_inverse % modulus

  Fingerprint {
    value: reduced(i128(@value + modulus - digit(score)) * base_inverse),
    last_term: reduced(i128(@last_term) * base_inverse),
  }
}

// There are more scores than residues. Reducing a whole score would confuse likely ones, such as
// the largest Int and 3, so its halves get unrelated weights.
fn digit(score: Int) -> Residue {
  bits = u64.wrap(score)
  reduced(i128(bits >> 32) * high_weight + (bits & 0xffff_ffff))
}

fn reduced(number: i128) -> Residue {
  require number >= 0

  Int(number % modulus)
}

// Whether this is the fingerprint of these scores, from the front.
internal spec fn Fingerprint.is_of(self, scores: [Int]) -> Bool {
  @value == value_of(scores) and @last_term == base_power(scores.size)
}

internal spec fn value_of(scores: [Int]) -> Int {
  claim 0 <= result < modulus

  first = scores.first() else return 1
  (value_of(scores[1..]) * base + digit(first)) % modulus
}

spec fn base_power(exponent: Int) -> Int {
  claim 0 <= result < modulus

  if exponent <= 0 { 1 } else { base_power(exponent - 1) * base % modulus }
}

// A fingerprint that's updated is the one that its new scores would have from the start.

internal proof fn follows_push(before: Fingerprint, scores: [Int], score: Int) {
  require before.is_of(scores)
  claim before.with_last(score).is_of(scores + [score])

  value_with_last(scores, score)
}

internal proof fn follows_push_front(before: Fingerprint, scores: [Int], score: Int) {
  require before.is_of(scores)
  claim before.with_first(score).is_of([score] + scores)
}

internal proof fn follows_pop(before: Fingerprint, scores: [Int]) {
  require before.is_of(scores) and scores.size > 0
  claim before.without_first(scores[0]).is_of(scores[1..])

  inverse_undoes(value_of(scores[1..]), digit(scores[0]))
  inverse_undoes(base_power(scores.size - 1), 0)
}

proof fn value_with_last(scores: [Int], score: Int) {
  claim value_of(scores + [score])
    == (value_of(scores) + base_power(scores.size) * (digit(score) + base - 1)) % modulus

  if scores.size > 0 {
    value_with_last(scores[1..], score)
    prove (scores + [score])[1..] == scores[1..] + [score]
  }
}

proof fn inverse_undoes(value: Int, first: Int) {
  require 0 <= value < modulus and 0 <= first < modulus
  claim ((value * base + first) % modulus + modulus - first) * base_inverse % modulus == value
}
