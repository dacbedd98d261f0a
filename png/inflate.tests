// These streams were written by zlib.

import codec

fn hex(digits: Str) -> List<u8> { codec.from_hex(digits) else panic("not hex") }

const stored = hex("7801010300fcff73756e02b40157")
const fixed = hex("78012b2ecd53284660450033bd05da")

const only_literals = hex(
  "780105c101010000008220b5ff9f0344592d44592d44592d44592d44592d44592d44592d44592d44592d4459"
    + "2d44592d44592d44592d44592d44592d44592d44592d44592d3c69de0110"
)

const far_copy = hex(
  "78daeddcb10d0010100040a3184e23915720bfbed6088abb416e9d187dd7ecd1661600000000000000000000"
    + "000000000000000000beb0de2cee02240f0aaf"
)

test "every kind of block" {
  expect inflate(stored, 3) == "sun".bytes
  expect inflate(fixed, 16) == "sun sun sun sun!".bytes
  expect inflate(only_literals, 200) == List.filled_by(200, i => u8(i * i * i % 11 % 4))
  expect inflate(far_copy, 20_026)
    == concat(["sunlit window", List.filled(20_000, u8(0)), "sunlit window"])
}

test "a stream that's longer or shorter than expected is refused" {
  difference = each(-3, -1, 1, 1 << 40)
  expect inflate(stored, 3 + difference) fails Corrupt {}
  expect inflate(fixed, 16 + difference) fails Corrupt {}
  expect inflate(only_literals, 200 + difference) fails Corrupt {}
}

test "a stream that's cut short anywhere is refused" {
  for size in 0..far_copy.size { expect inflate(far_copy[..size], 20_026) fails Corrupt {} }
}

test "a stream with any byte inverted is refused" {
  for at in 0..far_copy.size {
    var damaged = copy far_copy
    damaged[at] = ~damaged[at]
    expect inflate(damaged, 20_026) fails Corrupt {}
  }
}

test "codes that are too long for the table" {
  // Symbol n is n ones and then a zero.
  lengths: List<CodeLength> = List.filled_by(15, n => u8(n + 1))
  decoder = Decoder.of(lengths) else panic("the lengths are valid")
  for n in 0..15 {
    bytes = u16((1 << n) - 1).le_bytes()
    var input = low_bits.reader(bytes)
    expect decoder.next(edit input) == n and input.position == n + 1
  }

  expect decoder.find_long(0x7fff) is none
}

const rare_bytes: [u8] = embed "rare_bytes.zlib"

test "rare bytes with long codes, whose lengths are stored as a repeat" {
  var bytes = List.filled_by(8, i => u8(100 + i)), count = 9, next_count = 15
  for byte in 0..12 {
    bytes.grow_by(count, u8(byte))
    (count, next_count) = (next_count, count + next_count)
  }

  expect inflate(rare_bytes, bytes.size) == bytes
}
