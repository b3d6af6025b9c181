// Slips in writing a count down.
import ./papers { Count }

// Whether exchanging two different digits of one count gives the other. They needn't be adjacent,
// and a leading zero is a digit, since a booth's form has 12 as 012. This is for claims, so keep it
// apart from the code below, which it checks.
pub spec fn differ_by_swap(a: Int, b: Int) -> Bool {
  a != b and any high in 1..6 {
    any low in 0..high { b == exchanged(a, high, low) }
  }
}

// Takes the digits out of two places, and puts each in the other's.
spec fn exchanged(count: Int, high: Int, low: Int) -> Int {
  (x, y) = (count / worth(high) % 10, count / worth(low) % 10)
  count + (y - x) * worth(high) + (x - y) * worth(low)
}

spec fn worth(place: Int) -> Int {
  match place {
    0 => 1
    1 => 10
    2 => 100
    3 => 1_000
    4 => 10_000
    else => 100_000
  }
}

const place_values = [1, 10, 100, 1_000, 10_000, 100_000]

fn digits_of(count: Count) -> List<Int> { place_values.map(value => count / value % 10) }

pub fn are_swapped(a: Count, b: Count) -> Bool {
  claim result == differ_by_swap(a, b)

  (left, right) = (digits_of(a), digits_of(b))
  var differing = List<Int>()
  for place in 0..left.size {
    if left[place] != right[place] { differing.push(place) }
  }

  [i, j] = differing else return false
  left[i] == right[j] and left[j] == right[i]
}
