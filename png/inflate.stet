// Reads any zlib stream (RFC 1950 and 1951), so that a file still opens after another program has
// recompressed it.

import cursor
import cursor/low_bits { Reader }
import ./codes { CodeLength, end_of_block }

pub data Corrupt {}

// At best, two bits stand for a copy of 258 bytes.
const max_ratio = 1032

// A burst is stored as a whole word, which may reach this far past the output's end.
const slack = 4

const table_bits = 12
const table_size = 1 << table_bits

// Fails unless the stream holds exactly `size` bytes.
pub fn inflate(stream: [u8], size: Size) -> List<u8> fails Corrupt {
  claim if succeeds { result.size == size }

  [method, flags, ..] = stream else fail Corrupt {}
  needs_dictionary = flags & 0x20 != 0
  if method & 0x8f != 8 or needs_dictionary or (Int(method) * 256 + flags) % 31 != 0 {
    fail Corrupt {}
  }

  // A size that the stream can't fill mustn't be allocated.
  if size > max_ratio * stream.size { fail Corrupt {} }

  var out = List.filled(size + slack, u8(0))
  var input = low_bits.reader(stream[2..])
  read_blocks(edit input, edit out) catch cursor.Error(_) { fail Corrupt {} }
  out.truncate(size)
  if stream.be32(2 + input.bytes_read().size) != codes.adler32(out) { fail Corrupt {} }
  out
}

fn read_blocks(edit input: Reader, edit out: [u8]) {
  var written: Size = 0
  loop {
    is_last = input.unsigned(1) == 1
    written = match input.unsigned(2) {
      0 => read_stored(edit input, edit out, written)
      1 => read_coded(edit input, fixed_codes, edit out, written)
      2 => {
        block_codes = read_codes(edit input)
        read_coded(edit input, block_codes, edit out, written)
      }
      else => fail Corrupt {}
    }

    if is_last { break }
  }

  if written != out.size - slack { fail Corrupt {} }
}

fn read_stored(edit input: Reader, edit out: [u8], start: Size) -> Size {
  _ = input.align()
  size = input.unsigned(16)
  if size + input.unsigned(16) != 0xffff or start + size > out.size - slack { fail Corrupt {} }
  for edit byte in out[start..start + size] { byte = u8(input.unsigned(8)) }
  start + size
}

// A length of 0 means that no code matches.
data Entry { symbol: u16 = 0, length: CodeLength = 0 }

// Codes that are too long for the table are rare, and are searched for.
type Decoder { table: [Entry; table_size], long_codes: List<(u16, Entry)> }

fn Decoder.of(lengths: [CodeLength]) -> Decoder? {
  require lengths.size <= 288

  var decoder = Decoder { table: [Entry {}; table_size], long_codes: [] }
  for symbol, code in try codes.from_lengths(lengths) {
    entry = Entry { symbol: u16(symbol), length: lengths[symbol] }
    if entry.length > table_bits {
      decoder.long_codes.push((code, entry))
    } else if entry.length > 0 {
      for bits in Int(code)..table_size by 1 << entry.length { decoder.table[bits] = entry }
    }
  }

  decoder
}

inline fn Decoder.next(self, edit input: Reader) -> Int {
  bits = input.peek()
  var entry = @table[bits % table_size]
  if entry.length == 0 { entry = @find_long(bits) else fail Corrupt {} }
  input.skip(entry.length)
  entry.symbol
}

fn Decoder.find_long(self, bits: u64) -> Entry? {
  for (code, entry) in @long_codes {
    if bits & ((u64(1) << entry.length) - 1) == code { return entry }
  }

  none
}

// Up to three bytes, whose codes fit in the table's bits together. Most of a picture is read so.
data Burst { bytes: u32 = 0, count: u8 = 0, length: u8 = 0 }

type BlockCodes { literals: Decoder, distances: Decoder, bursts: [Burst; table_size] }

fn BlockCodes.of(literal_lengths: [CodeLength], distance_lengths: [CodeLength]) -> BlockCodes? {
  literals = try Decoder.of(literal_lengths)
  var bursts = [Burst {}; table_size]
  for bits, edit burst in bursts {
    for i in 0..3 {
      entry = literals.table[bits >> burst.length]
      length = burst.length + entry.length
      if entry.length == 0 or entry.symbol >= end_of_block or length > table_bits { break }
      burst = Burst {
        bytes: burst.bytes | (u32(entry.symbol) << (8 * i)),
        count: u8(i + 1),
        length,
      }
    }
  }

  BlockCodes { literals, distances: try Decoder.of(distance_lengths), bursts }
}

table fixed_length(symbol: Int) -> CodeLength {
  144..=255 => 9
  256..=279 => 7
  else      => 8
}

const fixed_codes =
  BlockCodes.of(List.filled_by(288, fixed_length), [5; 30]) else panic("the fixed codes are valid")

fn read_codes(edit input: Reader) -> BlockCodes {
  literal_count = input.unsigned(5) + 257
  total = literal_count + input.unsigned(5) + 1
  var header_lengths: [CodeLength; 19] = [0; 19]
  for symbol in codes.header_order[..input.unsigned(4) + 4] {
    header_lengths[symbol] = u8(input.unsigned(3))
  }

  header = Decoder.of(header_lengths) else fail Corrupt {}
  var lengths = List<CodeLength>()
  while lengths.size < total {
    symbol = header.next(edit input)
    match symbol {
      0..=15 => lengths.push(u8(symbol))
      16 => lengths.grow_by(input.unsigned(2) + 3, lengths.last() else fail Corrupt {})
      17 => lengths.grow_by(input.unsigned(3) + 3, 0)
      else => lengths.grow_by(input.unsigned(7) + 11, 0)
    }
  }

  if lengths.size > total { fail Corrupt {} }
  BlockCodes.of(lengths[..literal_count], lengths[literal_count..]) else fail Corrupt {}
}

fn read_coded(edit input: Reader, block: BlockCodes, edit out: [u8], start: Size) -> Size {
  var at = start
  loop {
    if at > out.size - slack { fail Corrupt {} }
    burst = block.bursts[input.peek() % table_size]
    if burst.count > 0 {
      input.skip(burst.length)
      out.store_le32(at, burst.bytes)
      at += burst.count
      continue
    }

    symbol = block.literals.next(edit input)
    if symbol == end_of_block { return at }
    if symbol < end_of_block {
      out[at] = u8(symbol)
      at += 1
      continue
    }

    length = read_length(edit input, symbol)
    distance = read_distance(edit input, block.distances)
    if distance > at or at + length > out.size { fail Corrupt {} }
    if distance == 1 {
      out[at..at + length].fill(out[at - 1])
    } else {
      for i in at..at + length { out[i] = out[i - distance] }
    }

    at += length
  }
}

inline fn read_length(edit input: Reader, symbol: Int) -> Int {
  index = symbol - end_of_block - 1
  base = codes.length_bases.get(index) else fail Corrupt {}
  base + input.unsigned(codes.length_extra_bits[index])
}

inline fn read_distance(edit input: Reader, distances: Decoder) -> Int {
  symbol = distances.next(edit input)
  if symbol < 4 { return symbol + 1 }
  if symbol >= 30 { fail Corrupt {} }
  extra_bits = symbol / 2 - 1
  ((2 + symbol % 2) << extra_bits) + input.unsigned(extra_bits) + 1
}
