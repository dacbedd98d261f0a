import random
import ./inflate { inflate }

test "inflating undoes deflating" (bytes: List<u8>) {
  expect inflate(deflate(bytes), bytes.size) == bytes
}

test "runs of every length" {
  var bytes = List<u8>()
  for length in 1..300 { bytes.grow_by(length, u8(length % 7)) }
  stream = deflate(bytes)
  expect inflate(stream, bytes.size) == bytes and stream.size < bytes.size / 20
}

test "sizes around the edge of a piece, with common and very rare bytes" {
  var rng = random.new(1)
  size = piece_size + each(-1, 0, 1)
  bytes = List.filled_by(size, _ => u8(rng.next().trailing_zeros()))
  stream = deflate(bytes)

  // Each byte has two bits of entropy.
  expect inflate(stream, size) == bytes and stream.size < size * 26 / 100
}
