const example = GainLayer {
  peak: 1024.0,
  grid: Grid {
    shape: Shape { columns: 3, rows: 1, planes: 2 },
    scales: [Scale { base: 0x7f00, step: 1 }, Scale { base: 0x8800, step: 2 }],
    nodes: [0, 1, 2, 3, 4, 5],
  },
  patches: [Patch { pixel: 0x0102, color: [0x8900, 0x8801, 0] }],
}

const example_bytes: List<u8> = concat([
  [u8(1), 0x44, 0x80, 0, 0, 2, 0, 1][..],
  [u8(0x7f), 0, 1, 0x88, 0, 2][..],
  [u8(0), 1, 2, 3, 4, 5][..],
  [u8(0), 0, 1, 2, 0x89, 0, 0x88, 1, 0, 0][..],
])

test "the format, worked by hand" {
  expect example.to_bytes() == example_bytes
  expect parse(example_bytes, 0x0103, 1) == example
}

fn with_highlight(highlight_level: F32) -> List<u8> {
  concat([
    [u8(2)][..],
    example_bytes[1..8],
    highlight_level.bits().be_bytes()[..],
    example_bytes[8..],
  ])
}

test "version 2 adds the highlight level" {
  gains = GainLayer { ..example, stored_highlight_level: 60.0 }
  expect gains.to_bytes() == with_highlight(60.0) and gains.byte_size() == example_bytes.size + 4
  expect parse(with_highlight(60.0), 0x0103, 1) == gains
}

test "a highlight level that's under white, infinite or NaN is refused" {
  highlight_level = each(F32(0.99), -2.0, F32.infinity(), F32.nan())
  expect parse(with_highlight(highlight_level), 999, 1) fails :malformed
}

fn with_exposure(stops: F32) -> List<u8> {
  concat([[u8(3)][..], example_bytes[1..8], stops.bits().be_bytes()[..], example_bytes[8..]])
}

test "version 3 adds the exposure" {
  stops = each(F32(-100), -7.5, 1e-40, 100.0)
  gains = GainLayer { ..example, stops }
  expect gains.to_bytes() == with_exposure(stops) and gains.byte_size() == example_bytes.size + 4
  expect parse(with_exposure(stops), 0x0103, 1) == gains
}

test "version 4 has the highlight level and then the exposure" {
  gains = GainLayer { ..example, stored_highlight_level: 60.0, stops: -7.5 }
  both: [u8; 8] = [0x42, 0x70, 0, 0, 0xc0, 0xf0, 0, 0]
  bytes = concat([[u8(4)][..], example_bytes[1..8], both[..], example_bytes[8..]])
  expect gains.to_bytes() == bytes and gains.byte_size() == bytes.size
  expect parse(bytes, 0x0103, 1) == gains
}

test "an exposure that's past 100 stops or NaN is refused" {
  stops = each(F32(100.00001), -100.00001, F32.infinity(), F32.nan())
  expect parse(with_exposure(stops), 999, 1) fails :malformed
}

test "a patch outside the picture is refused" {
  expect parse(example_bytes, 0x0102, 1) fails :malformed
}

test "a layer can only end between patches" {
  for size in 0..example_bytes.size {
    if size == 20 {
      expect parse(example_bytes[..size], 999, 1).patches.is_empty()
    } else {
      expect parse(example_bytes[..size], 999, 1) fails :malformed
    }
  }
}

test "a later version is told apart from damage" {
  expect parse([5], 1, 1) fails :unknown_version(5)
  expect parse([0], 1, 1) fails :unknown_version(0)
}

test "a peak that's infinite or negative, and a logarithm of infinity, are refused" {
  (at, byte) = each((1, 0x7f), (1, 0xc4), (8, 0xff), (24, 0xff))
  var bytes = copy example_bytes
  bytes[at] = u8(byte)
  expect parse(bytes, 999, 1) fails :malformed
}
