import random { Rng }

fn expect_in_order(shelves: [Str]) {
  for first_at, first in shelves {
    for second_at, second in shelves { expect is_before(first, second) == (first_at < second_at) }
  }
}

test "each run of digits is compared by its value" {
  expect_in_order(["A-1", "A-2", "A-2/9", "A-2/10", "A-9", "A-10", "A-19", "A-20", "A-100", "B-1"])
}

test "a number can have any length" {
  nines = "9".repeat(5000)
  expect_in_order(["9", "18446744073709551616", "18446744073709551617", "0{nines}", "1{nines}"])
}

test "a dash or a dot is never part of a number" {
  expect_in_order(["-1", "-2", "0", "1.5", "1.10", "1.25", "2"])
}

test "anything else is compared byte by byte, and a shelf that ends first comes first" {
  expect_in_order([
    "", "A", "A-", "A/", "A0", "A9", "A10", "A10-", "A:", "AA", "A١٠", "A٩", "a", "é",
  ])
}

test "leading zeros only count if nothing else differs" {
  expect_in_order(["A-0", "A-00", "A-1", "A-002", "A-02", "A-2", "A-02/", "A-2/3", "A-02/5"])
  expect_in_order(["01-01", "01-1", "1-001", "1-1"])
}

// Pads each number to one width, so that comparing bytes compares the values.
fn padded(shelf: Str) -> List<u8> {
  var key = List<u8>()
  for run in shelf.bytes.chunks_by(byte => byte.is_digit()) {
    if run[0].is_digit() { key.grow_by(longest_shelf - run.size, '0') }
    key.extend(run)
  }

  key
}

const longest_shelf = 6
const pieces: List<Text> = ["0", "0", "1", "2", "9", "/", ":"]

fn draw_shelf(edit rng: Rng) -> Text {
  List.filled_by(rng.below(longest_shelf + 1), _ => pieces[rng.below(pieces.size)]).join("")
}

test "drawn shelves are in the order of their padded forms, and then of their bytes" (seed: u64) {
  var rng = random.new(seed)
  shelves = List.filled_by(30, _ => draw_shelf(edit rng))
  for first in shelves {
    for second in shelves {
      expect is_before(first, second) == ((padded(first), first) < (padded(second), second))
    }
  }
}
