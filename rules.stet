// Rules from NOTES.md that follow a picture through `split` and then `render`.

part of gainmap

// Pure black comes back black, on every display, with the gain layer or without it.
pub proof fn black_stays_black(
  picture: Picture,
  allowance: Int,
  display_peak: DisplayPeak,
  pixel: Size,
) {
  require pixel < picture.pixels.size, is_black(picture.pixels[pixel])

  claim if split(picture, allowance) returns (preview, gains) {
    is_black(Layers { preview, gains }.render(display_peak).pixels[pixel])
      and is_black(Layers { preview, gains: none }.render(display_peak).pixels[pixel])
  }
}
