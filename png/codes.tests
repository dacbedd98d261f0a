test "the codes in RFC 1951's example" {
  // The RFC writes them with the first bit highest.
  expect from_lengths([3, 3, 3, 3, 3, 2, 4, 4])
    == [0b010, 0b110, 0b001, 0b101, 0b011, 0b00, 0b0111, 0b1111]
}

expect from_lengths([1, 1, 2]) is none
expect lengths_for([8, 0, 4, 1, 1], 15) == [1, 0, 2, 3, 3]

fn is_complete(lengths: [CodeLength]) -> Bool {
  lengths.sum(length => if length == 0 { 0 } else { 1 << (15 - length) }) == 1 << 15
}

test "every symbol that's used gets a code, and no code is left over" (counts: [u16; 19]) {
  lengths = lengths_for(counts.map(count => Int(count)), 7)
  expect is_complete(lengths)
  for symbol, count in counts {
    expect lengths[symbol] <= 7 and (count == 0 or lengths[symbol] > 0)
  }
}

test "very uneven counts stay within the limit" {
  lengths = lengths_for(List.filled_by(19, i => 1 << i), 7)
  expect is_complete(lengths) and lengths.all(length => 1 <= length <= 7)
}

expect adler32("") == 1 and adler32("Wikipedia") == 0x11e6_0398
expect adler32(List.filled(10_000, u8(255))) == 0xb623_eb2b
