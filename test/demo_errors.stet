// Checks that the demo's room comes back as closely as its owner asks, from 1000 bytes up.

import gainmap
import ../demo/errors
import ../demo/room

fn main() {
  picture = room.draw(1280, 720)
  for (allowance, limit) in [(1000, 1.36), (4000, 1.23), (16_000, 1.21), (64_000, 1.2)] {
    (mean, _) = errors.compare(picture, gainmap.decode(gainmap.encode(picture, allowance)).render())
    if mean > limit { panic("with {allowance} bytes, the mean error is {mean}%") }
  }
}
