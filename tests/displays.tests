// Black stays black, and no pixel is brighter than its display.

import gainmap { DisplayPeak, Layers, Picture, decode, encode, min_allowance, own_light_of }
import ./checks { displays }
import ./scenes { any_picture }

pub fn expect_black_and_within_display(picture: Picture, layers: Layers) {
  for display_peak in displays {
    for i, color in layers.render(display_peak).pixels {
      expect color.all(light => light.is_finite() and 0.0 <= light <= display_peak)
      if picture.pixels[i] == [0.0, 0.0, 0.0] { expect color.all(light => light.bits() == 0) }
    }
  }

  for i, color in own_light_of(layers).pixels {
    expect color.all(light => light.is_finite() and light >= 0.0)
    if picture.pixels[i] == [0.0, 0.0, 0.0] { expect color.all(light => light.bits() == 0) }
  }
}

test "a display's peak has to be above 0" {
  expect DisplayPeak.of(each(F32(0), -0.0, -1.0, F32.nan())) is none
  for display_peak in displays { expect DisplayPeak.of(display_peak) == display_peak }
}

test "black stays black, and nothing is brighter than the display" (seed: u32, extra: u8) {
  picture = any_picture(seed)
  expect_black_and_within_display(picture, decode(encode(picture, min_allowance + 8 * Int(extra))))
}
