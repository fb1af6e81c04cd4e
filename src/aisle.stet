// The order in which shelves stand in an aisle, where A-9 comes before A-10.

const digits = ascii_set("0123456789")
const zeros = ascii_set("0")

pub fn is_before(first: [u8], second: [u8]) -> Bool {
  var left = first, right = second
  while not left.is_empty() and not right.is_empty() {
    if left[0].is_digit() and right[0].is_digit() {
      (left_end, right_end) = (left.skip(0, digits), right.skip(0, digits))
      left_number = without_leading_zeros(left[..left_end])
      right_number = without_leading_zeros(right[..right_end])
      if left_number != right_number { return is_smaller(left_number, right_number) }
      left = left[left_end..]
      right = right[right_end..]
    } else {
      if left[0] != right[0] { return left[0] < right[0] }
      left = left[1..]
      right = right[1..]
    }
  }

  if left.is_empty() and right.is_empty() { first.less(second) } else { left.is_empty() }
}

fn without_leading_zeros(number: [u8]) -> [u8] { number[number.skip(0, zeros)..] }

// Compares the digits of two numbers, since no integer type holds every number.
fn is_smaller(left: [u8], right: [u8]) -> Bool {
  if left.size == right.size { left.less(right) } else { left.size < right.size }
}
