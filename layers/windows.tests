import ./pictures { clipped_preview }

fn gains_found(light_at: fn(Int, Int) -> F32) -> List<u16> {
  picture = Picture.filled_by(32, 32, (x, y) => [light_at(x, y); 3])
  find(picture, clipped_preview(picture)).map(sample => u16(sample.gain))
}

test "a window of 16 by 16 is found wherever it is, and the sky at its level has no say" {
  (left, top) = (each(0..=16), each(0..=16))
  gains = gains_found((x, y) => {
    if left <= x < left + 16 and top <= y < top + 16 { 50.0 } else { F32(2 + y) }
  })

  expect gains == [light.to_log(50.0)]
}

test "close windows that share a level meet in the middle, whatever their sizes" {
  expect gains_found((x, _) => if x < 8 { 1000.0 } else { 1020.0 }) == [light.to_log(1010.0)]
}

test "walls, and windows that one gain can't serve, are left to the fit" {
  expect gains_found((x, _) => if x < 16 { 0.5 } else { 1.0 }).is_empty()
  expect gains_found((x, _) => if x < 16 { 1000.0 } else { 1030.0 }).is_empty()
}
