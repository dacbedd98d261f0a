import ./light

// All light from white up has the top level in this, so a test decides what its gains depend on.
pub fn clipped_preview(picture: Picture) -> Preview {
  bytes = picture.pixels.flat_map(color => color.map(light.to_level))
  Preview { width: picture.width, height: picture.height, bytes }
}

test "the first pixel that isn't real light is found, row by row" {
  var picture = Picture.filled_by(37, 3, (_, _) => [-0.0, 1e-45, F32.max_value()])
  expect first_unreal_pixel(picture) is none

  (x, channel, bad) = (each(0..37), each(0..3), each(F32(-1e-45), F32.infinity(), F32.nan()))
  for pixel in [37 + x, 37 + 36, 2 * 37] { picture.pixels[pixel][channel] = bad }
  expect first_unreal_pixel(picture) == (x, 1)
}
