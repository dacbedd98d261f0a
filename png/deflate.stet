// Writes a zlib stream (RFC 1950 and 1951).
//
// The only copies that it looks for are runs of one byte. A filtered rendering has few others, so
// searching for them would take many times longer and save little.

import parallel
import cursor/low_bits { Writer }
import ./codes { CodeLength, end_of_block }

// Each piece is one block with its own code, and ends on a whole byte, so cores can share the work.
const piece_size = 1 << 17

// Short codes let a reader decode any symbol with one lookup.
const code_limit = 12

// A shorter run is cheaper as literals.
const min_run = 8
const max_run = 258

// For each length of a run, its place in the tables of lengths.
const length_indexes = List.filled_by(max_run + 1, length => {
  u8(codes.length_bases[1..].count(base => base <= length))
})

pub fn deflate(bytes: [u8]) -> List<u8> {
  var out: List<u8> = [0x78, 0x01]
  for block in parallel.map(bytes.chunks(piece_size).list(), compress_piece) { out.extend(block) }

  // The last block is an empty stored one.
  out.extend([1, 0, 0, 0xff, 0xff])
  out.put_be32(codes.adler32(bytes))
  out
}

// Repeats the byte before `start`.
data Run { start: Size, length: Size }

fn compress_piece(piece: [u8]) -> List<u8> {
  runs = find_runs(piece)
  lengths = codes.lengths_for(count_symbols(piece, runs), code_limit)
  symbols = Encoder.of(lengths)

  var out = Writer(), at = 0
  write_header(edit out, lengths)
  for run in runs {
    symbols.put_literals(edit out, piece[at..run.start])
    index = length_indexes[run.length]
    symbols.put(edit out, end_of_block + 1 + Int(index))
    out.put(run.length - codes.length_bases[index], codes.length_extra_bits[index])
    out.put(0, 1)  // The code for the distance 1.
    at = run.start + run.length
  }

  symbols.put_literals(edit out, piece[at..])
  symbols.put(edit out, end_of_block)

  // An empty stored block pads the piece to a whole byte.
  out.put(0, 3)
  out.finish() + [0, 0, 0xff, 0xff]
}

// Looks at eight bytes at a time, so it may miss the start of a run.
fn find_runs(piece: [u8]) -> List<Run> {
  var runs = List<Run>(), at: Size = 1
  while at + min_run <= piece.size {
    start = at
    at += min_run
    repeated = piece.load_le64(start - 1)
    if piece.load_le64(start) != repeated { continue }

    end = min(start + max_run, piece.size)
    while at + 8 <= end and piece.load_le64(at) == repeated { at += 8 }
    while at < end and piece[at] == piece[start] { at += 1 }
    runs.push(Run { start, length: at - start })
  }

  runs
}

fn count_symbols(piece: [u8], runs: [Run]) -> [Int; codes.literal_symbols] {
  var counts = [0; codes.literal_symbols], at = 0
  for run in runs {
    for byte in piece[at..run.start] { counts[byte] += 1 }
    counts[end_of_block + 1 + Int(length_indexes[run.length])] += 1
    at = run.start + run.length
  }

  for byte in piece[at..] { counts[byte] += 1 }
  counts[end_of_block] = 1
  counts
}

// Starts a block that has its own code, and isn't the last.
fn write_header(edit out: Writer, literal_lengths: [CodeLength]) {
  // Only the first distance is used, but the second makes their code complete.
  var lengths = copy literal_lengths
  lengths.extend([1, 1])
  var counts = [0; 19]
  for length in lengths { counts[length] += 1 }
  header_lengths = codes.lengths_for(counts, 7)

  out.put(0b100, 3)
  out.put(literal_lengths.size - 257, 5)
  out.put(2 - 1, 5)
  out.put(19 - 4, 4)
  for symbol in codes.header_order { out.put(header_lengths[symbol], 3) }
  header = Encoder.of(header_lengths)
  for length in lengths { header.put(edit out, length) }
}

data Code { bits: u16 = 0, length: CodeLength = 0 }
type Encoder { symbols: [Code; codes.literal_symbols] }

fn Encoder.of(lengths: [CodeLength]) -> Encoder {
  var symbols = [Code {}; codes.literal_symbols]
  assigned = codes.from_lengths(lengths) else panic("the lengths came from a Huffman tree")
  for symbol, bits in assigned { symbols[symbol] = Code { bits, length: lengths[symbol] } }
  Encoder { symbols }
}

inline fn Encoder.put(self, edit out: Writer, symbol: Int) {
  out.put(@symbols[symbol].bits, @symbols[symbol].length)
}

// Writes two codes at a time.
fn Encoder.put_literals(self, edit out: Writer, bytes: [u8]) {
  for i in 0..bytes.size / 2 {
    (first, second) = (@symbols[bytes[2 * i]], @symbols[bytes[2 * i + 1]])
    out.put(Int(first.bits) | (Int(second.bits) << first.length), first.length + second.length)
  }

  if bytes.size % 2 == 1 { @put(edit out, bytes[bytes.size - 1]) }
}
