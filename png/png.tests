import random

// Compressed by zlib. It has all five filters, a text chunk, and its pixels in two chunks.
const every_filter: [u8] = embed "every_filter.png"

fn file_with_note(preview: Preview, note: [u8]?) -> List<u8> {
  var file = begin(preview)
  if note is some(contents) { put_chunk(edit file, "noTE", contents) }
  finish(edit file)
  file
}

test "another program's file" {
  bytes = List.filled_by(240, i => u8((i * i * 7 / 5 + i / 24 * 31) % 256 / 16 * 17))
  expect read_pixels(every_filter, 80) == Preview { width: 8, height: 10, bytes }
  expect read_pixels(every_filter, 79) fails :too_many_pixels(80, 79)
}

test "pixels and a chunk read back, and the chunk can be removed" (seed: u32, note: List<u8>) {
  var rng = random.new(seed)
  (width, height) = (1 + rng.below(20), 1 + rng.below(5))
  preview = Preview { width, height, bytes: rng.bytes(3 * width * height) }
  (file, bare) = (file_with_note(preview, note), file_with_note(preview, none))
  expect read_pixels(file, 100) == preview
  expect find_chunk(file, "noTE") == note[..] and find_chunk(bare, "noTE") is none
  expect without_chunk(file, "noTE") == bare
}

// Its checksums are right, whatever it holds.
fn forged(width: u32, height: u32, color_type: u8, filtered: [u8]) -> List<u8> {
  var file = signature.list()
  header = concat([width.be_bytes()[..], height.be_bytes()[..], [8, color_type, 0, 0, 0][..]])
  put_chunk(edit file, "IHDR", header)
  put_chunk(edit file, "IDAT", deflate(filtered))
  finish(edit file)
  file
}

test "a refusal says what's wrong" {
  any_size = 1 << 56
  expect read_pixels(forged(1, 1, 2, [0, 7, 8, 9]), any_size).bytes == [7, 8, 9]
  expect read_pixels("GIF89a", any_size) fails :not_png
  expect read_pixels(forged(1, 1, 6, [0, 7, 8, 9, 255]), any_size) fails :unsupported
  expect read_pixels(forged(1, 1, 2, [5, 7, 8, 9]), any_size) fails :damaged
  expect read_pixels(forged(0, 1, 2, [0]), any_size) fails :damaged
  expect read_pixels(forged(1 << 20, 1 << 20, 2, [0]), any_size) fails :damaged
  expect read_pixels(forged(1 << 28, 1 << 28, 2, [0]), any_size) fails :damaged
}

test "two chunks of one name are refused, since either might be the right one" {
  var file = begin(Preview { width: 1, height: 1, bytes: [1, 2, 3] })
  for note in ["a", "b"] { put_chunk(edit file, "noTE", note) }
  finish(edit file)
  expect find_chunk(file, "noTE") fails :damaged
}
