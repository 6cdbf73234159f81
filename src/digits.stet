// For proofs only. A key is a number with a digit for each pile of gear, lowest first, and a pile's
// digit runs from 0 to its count.

pub spec fn place(counts: [Size], pile: Int) -> Int {
  claim result >= 1

  if pile <= 0 or counts.size == 0 { return 1 }
  (counts[0] + 1) * place(counts[1..], pile - 1)
}

pub spec fn digit(counts: [Size], key: Int, pile: Int) -> Int {
  claim result >= 0
  claim if 0 <= pile < counts.size { result <= counts[pile] }
  claim if key == 0 { result == 0 }

  if key < 0 or counts.size == 0 { return 0 }
  if pile <= 0 {
    key % (counts[0] + 1)
  } else {
    digit(counts[1..], key / (counts[0] + 1), pile - 1)
  }
}

pub proof fn next_place(counts: [Size], pile: Int) {
  require 0 <= pile < counts.size
  claim place(counts, pile + 1) == place(counts, pile) * (counts[pile] + 1)
  claim place(counts, pile + 1) <= place(counts, counts.size)

  if pile > 0 { next_place(counts[1..], pile - 1) }
}

// The pile has an item left, and `next` is the key once that's laid.
pub spec fn is_step(counts: [Size], key: Int, pile: Int, next: Int) -> Bool {
  0 <= key < place(counts, counts.size)
    and 0 <= pile < counts.size
    and digit(counts, key, pile) < counts[pile]
    and next == key + place(counts, pile)
}

// A step raises one digit, and never carries into another.
pub proof fn step_digits(counts: [Size], key: Int, pile: Int, next: Int) {
  require is_step(counts, key, pile, next)
  claim key < next < place(counts, counts.size)
  claim every other in 0..counts.size {
    digit(counts, next, other) == digit(counts, key, other) + Int(other == pile)
  }

  spec base = counts[0] + 1
  spec rest = counts[1..]
  if pile > 0 { step_digits(rest, key / base, pile - 1, next / base) }
}

// An item that has been laid can be taken up.
pub proof fn step_back(counts: [Size], key: Int, pile: Int) {
  require 0 <= key < place(counts, counts.size) and 0 <= pile < counts.size
  require digit(counts, key, pile) > 0
  claim is_step(counts, key - place(counts, pile), pile, key)

  if pile > 0 { step_back(counts[1..], key / (counts[0] + 1), pile - 1) }
}

// What has been laid is worth this much, if the piles from `first` on have these values an item.
pub spec fn laid_worth(counts: [Size], key: Int, first: Int, values: [Int]) -> Int {
  claim if key == 0 { result == 0 }

  last = values.last() else return 0
  laid_worth(counts, key, first, values[..values.size - 1])
    + last * digit(counts, key, first + values.size - 1)
}

// The same for what is left.
pub spec fn left_worth(counts: [Size], key: Int, first: Int, values: [Int]) -> Int {
  last = values.last() else return 0
  pile = first + values.size - 1
  left_worth(counts, key, first, values[..values.size - 1])
    + last * ((counts.get(pile) else 0) - digit(counts, key, pile))
}

pub proof fn step_worth(counts: [Size], key: Int, pile: Int, next: Int, first: Int, values: [Int]) {
  require is_step(counts, key, pile, next) and 0 <= first and first + values.size <= counts.size

  spec value = if 0 <= pile - first < values.size { values[pile - first] } else { 0 }
  claim laid_worth(counts, next, first, values) == laid_worth(counts, key, first, values) + value
  claim left_worth(counts, next, first, values) == left_worth(counts, key, first, values) - value

  if values.size > 0 {
    step_digits(counts, key, pile, next)
    step_worth(counts, key, pile, next, first, values[..values.size - 1])
  }
}

pub proof fn worth_bounds(counts: [Size], key: Int, first: Int, values: [Int]) {
  require 0 <= first and first + values.size <= counts.size
  require every value in values { value >= 0 }
  claim 0 <= left_worth(counts, key, first, values) <= left_worth(counts, 0, first, values)
  claim 0 <= laid_worth(counts, key, first, values) <= left_worth(counts, 0, first, values)

  if values.size > 0 { worth_bounds(counts, key, first, values[..values.size - 1]) }
}

pub proof fn worth_compares(counts: [Size], key: Int, first: Int, a: [Int], b: [Int]) {
  require a.size == b.size and every i in 0..a.size { a[i] <= b[i] }
  claim laid_worth(counts, key, first, a) <= laid_worth(counts, key, first, b)

  if a.size > 0 {
    worth_compares(counts, key, first, a[..a.size - 1], b[..b.size - 1])
  }
}
