// PNG's filters, which store each byte as its difference from a prediction. A filtered row is one
// byte that names its filter, and then three for each pixel.

import parallel

// Uses the Up filter throughout, since a reader can undo it with vector instructions.
pub fn apply(bytes: [u8], row_size: Size) -> List<u8> {
  require row_size > 0, bytes.size % row_size == 0

  height = bytes.size / row_size
  zeros = List.filled(row_size, u8(0))
  var filtered = List.filled(bytes.size + height, u8(0))
  parallel.each_index(height, y => {
    above = if y == 0 { zeros[..] } else { bytes.chunk(y - 1, row_size) }
    subtract_row(bytes.chunk(y, row_size), above, edit filtered.chunk(y, row_size + 1))
  })

  filtered
}

type Filter = plain | left | up | average | paeth

simd fn subtract_row(row: [u8], above: [u8], edit out: [u8]) {
  require above.size == row.size, out.size == row.size + 1

  out[0] = u8(Int(Filter.up))
  for i in 0..row.size { out[i + 1] = row[i] -% above[i] }
}

// Works in place, moving each row down over the filters' names. Returns none for an unknown filter.
pub fn undo(take filtered: List<u8>, row_size: Size) -> List<u8>? {
  require row_size >= 3, filtered.size % (row_size + 1) == 0

  claim if result is some(rows) { rows.size == old filtered.size / (row_size + 1) * row_size }

  height = filtered.size / (row_size + 1)
  var above = List.filled(row_size, u8(0)), row = List.filled(row_size, u8(0))
  for y in 0..height {
    start = y * (row_size + 1)
    filter = try Filter.all.get(filtered[start])
    row.copy_from(filtered[start + 1..start + 1 + row_size])
    undo_row(filter, above, edit row)
    filtered.chunk(y, row_size).copy_from(row)
    swap(edit row, edit above)
  }

  filtered.truncate(height * row_size)
  filtered
}

simd fn undo_row(filter: Filter, above: [u8], edit row: [u8]) {
  require above.size == row.size, row.size >= 3

  match filter {
    :plain => {}
    :left => {
      for i in 3..row.size { row[i] +%= row[i - 3] }
    }
    :up => {
      for i in 0..row.size { row[i] +%= above[i] }
    }
    :average => {
      for i in 0..3 { row[i] +%= above[i] / 2 }
      for i in 3..row.size { row[i] +%= u8((Int(row[i - 3]) + above[i]) / 2) }
    }
    :paeth => {
      for i in 0..3 { row[i] +%= above[i] }
      for i in 3..row.size { row[i] +%= paeth(row[i - 3], above[i], above[i - 3]) }
    }
  }
}

inline fn paeth(left: u8, above: u8, corner: u8) -> u8 {
  guess = Int(left) + above - corner
  to_left = (guess - left).abs()
  to_above = (guess - above).abs()
  to_corner = (guess - corner).abs()
  if to_left <= min(to_above, to_corner) {
    left
  } else if to_above <= to_corner {
    above
  } else {
    corner
  }
}
