// Slips in writing a count down.
import ./papers { Count }

const place_values = [1, 10, 100, 1_000, 10_000, 100_000]

fn digits_of(count: Count) -> List<Int> { place_values.map(value => count / value % 10) }

// Whether exchanging two different digits of one count gives the other. They needn't be adjacent,
// and a leading zero is a digit, since a booth's form has 12 as 012.
pub fn are_swapped(a: Count, b: Count) -> Bool {
  (left, right) = (digits_of(a), digits_of(b))
  var differing = List<Int>()
  for place in 0..left.size {
    if left[place] != right[place] { differing.push(place) }
  }

  [i, j] = differing else return false
  left[i] == right[j] and left[j] == right[i]
}
