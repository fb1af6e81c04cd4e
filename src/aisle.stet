// The order in which shelves stand in an aisle, where A-9 comes before A-10.

const digits = ascii_set("0123456789")
const zeros = ascii_set("0")

// The rule. The whole shelves are compared byte by byte if they differ only in leading zeros.
pub spec fn precedes(first: [u8], second: [u8]) -> Bool {
  difference = first_difference(first, second)
  if difference == 0 { first.less(second) } else { difference < 0 }
}

// Reads two shelves from the left. It's negative if `left` has the lesser number or byte where they
// first differ, or ends first, and 0 if they never differ.
spec fn first_difference(left: [u8], right: [u8]) -> Int {
  decreases left.size

  if left.size == 0 or right.size == 0 { return left.size - right.size }
  if left[0].is_digit() and right[0].is_digit() {
    difference = leading_number(left) - leading_number(right)
    if difference != 0 { return difference }
    return first_difference(after_number(left), after_number(right))
  }

  if left[0] != right[0] { return Int(left[0]) - Int(right[0]) }
  first_difference(left[1..], right[1..])
}

spec fn leading_number(text: [u8]) -> Int { value_of_digits(text[..text.skip(0, digits)], 10) }
spec fn after_number(text: [u8]) -> [u8] { text[text.skip(0, digits)..] }

// Of two different shelves, exactly one comes first, and no shelf comes before itself.
pub proof fn exactly_one_is_first(a: [u8], b: [u8]) {
  about precedes(a, b)
  claim if a == b { not precedes(a, b) } else { precedes(a, b) != precedes(b, a) }

  difference_is_mirrored(a, b)
}

pub proof fn is_transitive(a: [u8], b: [u8], c: [u8]) {
  about precedes(a, b), precedes(b, c)
  claim if precedes(a, b) and precedes(b, c) { precedes(a, c) }

  differences_chain(a, b, c)
}

pub fn is_before(first: [u8], second: [u8]) -> Bool {
  claim result == precedes(first, second)

  var left = first, right = second
  while not left.is_empty() and not right.is_empty() {
    invariant first_difference(left, right) == first_difference(first, second)

    if left[0].is_digit() and right[0].is_digit() {
      (left_end, right_end) = (left.skip(0, digits), right.skip(0, digits))
      left_number = without_leading_zeros(left[..left_end])
      right_number = without_leading_zeros(right[..right_end])
      proof digits_order_values(left_number, right_number)
      if left_number != right_number { return is_smaller(left_number, right_number) }
      left = left[left_end..]
      right = right[right_end..]
    } else {
      if left[0] != right[0] { return left[0] < right[0] }
      left = left[1..]
      right = right[1..]
    }
  }

  if left.is_empty() and right.is_empty() { first.less(second) } else { left.is_empty() }
}

fn without_leading_zeros(number: [u8]) -> [u8] {
  proved require every byte in number { byte.is_digit() }
  claim is_bare(result) and value_of_digits(result, 10) == value_of_digits(number, 10)

  proof zeros_add_nothing(number, number.skip(0, zeros))
  number[number.skip(0, zeros)..]
}

// Compares the digits of two numbers, since no integer type holds every number.
fn is_smaller(left: [u8], right: [u8]) -> Bool {
  if left.size == right.size { left.less(right) } else { left.size < right.size }
}

// A number with no leading zero. Zero itself has no digits.
spec fn is_bare(number: [u8]) -> Bool {
  (number.size == 0 or number[0] != '0') and every byte in number { byte.is_digit() }
}

proof fn zeros_add_nothing(number: [u8], count: Int) {
  require 0 <= count <= number.size, every at in 0..count { number[at] == '0' }

  claim value_of_digits(number[count..], 10) == value_of_digits(number, 10)

  if number.size > 0 {
    zeros_add_nothing(number[..number.size - 1], min(count, number.size - 1))
  }
}

proof fn digits_order_values(a: [u8], b: [u8]) {
  require is_bare(a), is_bare(b)

  claim (value_of_digits(a, 10) == value_of_digits(b, 10)) == (a == b)
  claim (value_of_digits(a, 10) < value_of_digits(b, 10))
    == if a.size == b.size { a.less(b) } else { a.size < b.size }

  one_decimal(a)
  one_decimal(b)
  if a.size > 0 and b.size > 0 { digits_order_values(a[..a.size - 1], b[..b.size - 1]) }
}

proof fn difference_is_mirrored(a: [u8], b: [u8]) {
  decreases a.size
  claim first_difference(a, b) == -first_difference(b, a)

  if a.size > 0 and b.size > 0 {
    if a[0].is_digit() and b[0].is_digit() {
      difference_is_mirrored(after_number(a), after_number(b))
    } else {
      difference_is_mirrored(a[1..], b[1..])
    }
  }
}

// This holds because no other byte lies between two digits, so it's on one side of every number.
proof fn differences_chain(a: [u8], b: [u8], c: [u8]) {
  decreases a.size
  claim if first_difference(a, b) <= 0 and first_difference(b, c) <= 0 {
    first_difference(a, c) <= 0
      and (first_difference(a, c) == 0)
        == (first_difference(a, b) == 0 and first_difference(b, c) == 0)
  }

  if a.size > 0 and b.size > 0 and c.size > 0 {
    if a[0].is_digit() and b[0].is_digit() and c[0].is_digit() {
      differences_chain(after_number(a), after_number(b), after_number(c))
    } else {
      differences_chain(a[1..], b[1..], c[1..])
    }
  }
}
