// Pictures that the tests of several rules share.

import gainmap { Picture, Side }
import random
import ../layers/pictures { brightness }

// A dim wall with a sloping window, some sparks and some black. One picture in four also has floats
// from anywhere in their range.
pub fn any_picture(seed: u32) -> Picture {
  var rng = random.new(seed)
  (width, height) = (1 + rng.below(14), 1 + rng.below(10))
  Picture.filled_by(width, height, (x, y) => {
    light = match rng.below(12) {
      0 | 1 => F32(0)
      2 => F32(rng.float() * 32.0 - 16.0).exp2()
      3 if seed % 4 == 0 => F32.from_bits(u32(rng.below(0x7f80_0000)))
      else => if x > y + 3 { 300.0 * F32(1 + y) } else { 0.01 * F32(1 + x) }
    }

    [light * F32(rng.float()), light * F32(rng.float()), light * F32(rng.float())]
  })
}

// A flat wall, and a window whose light rolls in waves, with some sparks and some black. Each
// channel loses a random share of its light, up to `grain`.
pub fn any_scene(seed: u32, width: Side, height: Side, grain: F32) -> Picture {
  var rng = random.new(seed)
  wall = F32(rng.float() * 8.0 - 8.0).exp2()
  window = F32(rng.float() * 10.0 + 3.0).exp2()
  waves = F32(3 + rng.below(12))
  Picture.filled_by(width, height, (x, y) => {
    (across, down) = (F32(x) / F32(width), F32(y) / F32(height))
    light = match rng.below(400) {
      0..=7 => F32(0)
      8 => F32(rng.float() * 32.0 - 16.0).exp2()
      else => if across + down < 0.7 {
        wall
      } else {
        window * ((waves * across).sin() + (waves * down).cos()).exp2()
      }
    }

    [
      light * (1.0 - grain * F32(rng.float())),
      light * (1.0 - grain * F32(rng.float())),
      light * (1.0 - grain * F32(rng.float())),
    ]
  })
}

// A wall of 0.05 with a row of flat windows, beside a sky that brightens by 15 stops.
pub fn windows_beside_sky(windows: [F32], has_stray: Bool) -> Picture {
  Picture.filled_by(640, 360, (x, y) => {
    if has_stray and x + y == 0 { return [1e7; 3] }
    if x >= 320 { return [(F32(y) / 24.0).exp2(); 3] }
    [if 50 <= y < 90 and x % 100 < 40 { windows.get(x / 100 - 1) else 0.05 } else { 0.05 }; 3]
  })
}

pub fn two_walls_with_stray() -> Picture {
  Picture.filled_by(200, 100, (x, y) => {
    [if x + y == 0 { F32(10_000) } else if x < 100 { 0.5 } else { 4.0 }; 3]
  })
}

// A frame of 100 by 10, from each gray and how many columns it fills, starting at the left.
pub fn gray_columns(parts: [(Int, F32)]) -> Picture {
  row = parts.flat_map(((count, light)) => List.filled(count, light))
  Picture.filled_by(100, 10, (x, _) => [row[x]; 3])
}

pub fn wall_and_lamp(wall: F32, lamp: F32) -> Picture {
  gray_columns([(10, 0.0), (60, wall), (30, lamp)])
}

pub fn dim_room() -> Picture { wall_and_lamp(0.0001, 0.25) }

pub fn two_to(stops: Int) -> F32 { F32(1).ldexp(stops) }

pub fn dim_frame_with_spark() -> Picture {
  Picture.filled_by(100, 10, (x, y) => [two_to(if (x, y) == (7, 3) { 120 } else { -20 }); 3])
}

pub fn scaled_by_hand(picture: Picture, stops: Int) -> Picture {
  pixels = picture.pixels.map(color => {
    [color[0].ldexp(stops), color[1].ldexp(stops), color[2].ldexp(stops)]
  })

  Picture { ..picture, pixels }
}

// Any exposure from -100 to 100, or a lower one if the picture is bright enough to overflow.
pub fn any_stops(picture: Picture, share: u16) -> F32 {
  peak = picture.pixels.map(brightness).max() else panic("a picture has pixels")
  room = 127.0 - max(peak, 1.0).log2()
  min(200.0 * F32(share) / 65_535.0 - 100.0, room)
}
