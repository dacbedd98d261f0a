// What DEFLATE's writer and reader share (RFC 1951): its symbols, and its Huffman codes.

pub const max_code_length = 15
pub type CodeLength = u8 where it <= max_code_length

// The symbols below this are bytes, and those above it are the lengths of copies.
pub const end_of_block = 256
pub const literal_symbols = 286

pub const length_bases: [u16; 29] = [
  3, 4, 5, 6, 7, 8, 9, 10, 11, 13, 15, 17, 19, 23, 27, 31, 35, 43, 51, 59, 67, 83, 99, 115, 131,
  163, 195, 227, 258,
]

pub const length_extra_bits: [CodeLength; 29] = [
  0, 0, 0, 0, 0, 0, 0, 0, 1, 1, 1, 1, 2, 2, 2, 2, 3, 3, 3, 3, 4, 4, 4, 4, 5, 5, 5, 5, 0,
]

// A block's code lengths have a code of their own, whose lengths are stored in this order.
pub const header_order: [u8; 19] = [
  16, 17, 18, 0, 8, 7, 9, 6, 10, 5, 11, 4, 12, 3, 13, 2, 14, 1, 15,
]

// Returns each symbol's code, with its first bit lowest, or none if there are too many short ones.
pub fn from_lengths(lengths: [CodeLength]) -> List<u16>? {
  claim if result is some(found) { found.size == lengths.size }

  var codes = List.filled(lengths.size, u16(0)), next = 0
  for length in 1..=max_code_length {
    next *= 2
    for symbol, its_length in lengths {
      if its_length != length { continue }
      if next >= 1 << length { return none }
      codes[symbol] = u16(next).reverse_bits() >> (16 - length)
      next += 1
    }
  }

  codes
}

// Returns the lengths of a complete Huffman code for symbols that occur this often.
pub fn lengths_for(counts: [Int], limit: CodeLength) -> List<CodeLength> {
  require 2 <= counts.size <= 1 << limit

  // A complete code needs two symbols, even if they aren't both used.
  var weights = copy counts
  if weights.count(weight => weight > 0) < 2 { (weights[0], weights[1]) = (1, 1) }

  // Halving the weights evens them out, which makes the tree shallower.
  loop {
    depths = tree_depths(weights)
    if depths.all(depth => depth <= limit) { return depths.map(depth => u8(depth)) }
    for edit weight in weights { weight = (weight + 1) / 2 }
  }
}

// Joins the two lightest trees until one is left. A symbol with no weight has the depth 0.
fn tree_depths(weights: [Int]) -> List<Int> {
  var trees = Heap<(Int, Int)>(), parents = List<Int?>.filled(weights.size, none)
  for symbol, weight in weights {
    if weight > 0 { trees.push((weight, symbol), is_lighter) }
  }

  while trees.pop(is_lighter) is some(first) and trees.pop(is_lighter) is some(second) {
    parents[first.1] = parents.size
    parents[second.1] = parents.size
    trees.push((first.0 + second.0, parents.size), is_lighter)
    parents.push(none)
  }

  var depths = List.filled(parents.size, 0)
  for node, parent in reverse parents {
    if parent is some(above) { depths[node] = depths[above] + 1 }
  }

  depths.truncate(weights.size)
  depths
}

fn is_lighter(a: (Int, Int), b: (Int, Int)) -> Bool { a < b }

// The checksum that ends a zlib stream (RFC 1950).
pub simd fn adler32(bytes: [u8]) -> u32 {
  var low = 1, high = 0
  for block in bytes.chunks(4096) {
    // Neither sum can wrap in a block of this size.
    var sum = u32(0), weighted = u32(0)
    for i, byte in block {
      sum +%= u32(byte)
      weighted +%= u32.wrap(i) *% u32(byte)
    }

    high = (high + block.size * (low + sum) - weighted) % 65_521
    low = (low + sum) % 65_521
  }

  u32(high * 65_536 + low)
}
