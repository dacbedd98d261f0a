import ./pictures { clipped_preview }

fn gains_found(light_at: fn(Int, Int) -> F32) -> List<u16> {
  picture = Picture.filled_by(32, 32, (x, y) => [light_at(x, y); 3])
  find(picture, clipped_preview(picture)).map(window => u16(window.gain))
}

test "a window of 16 by 16 is found wherever it is, and the sky at its level has no say" {
  (left, top) = (each(0..=16), each(0..=16))
  gains = gains_found((x, y) => {
    if left <= x < left + 16 and top <= y < top + 16 { 50.0 } else { F32(2 + y) }
  })

  expect gains == [light.to_log(50.0)]
}

test "close windows that share a level meet in the middle, whatever their sizes" {
  expect gains_found((x, _) => if x < 8 { 1000.0 } else { 1020.0 }) == [light.to_log(1010.0)]
}

test "walls, and windows that one gain can't serve, are left to the fit" {
  expect gains_found((x, _) => if x < 16 { 0.5 } else { 1.0 }).is_empty()
  expect gains_found((x, _) => if x < 16 { 1000.0 } else { 1030.0 }).is_empty()
}

test "a window is imposed only on a grid with a plane for each level, whatever its nodes hold" {
  shape = grid.Shape { columns: 2, rows: 1, planes: each(128, 256) }
  fitted = grid.quantize(shape, List.filled_by(shape.node_count(), node => u16(0x8000 + node)))
  (windows, layout) = ([Window { level: 100, gain: 0x9000 }], Layout(shape, 2, 1))
  expect not are_held(windows, layout, fitted)

  var gains = copy fitted, expected = fitted.logs()
  impose(windows, edit gains)
  if shape.planes == 256 { expected[200..202].fill(F32(0x9000)) }
  expect gains.logs() == expected and are_held(windows, layout, gains) == (shape.planes == 256)
}
