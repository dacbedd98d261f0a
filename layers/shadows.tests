import random

test "each channel under the top is raised by itself, except in a pixel that stays black" {
  picture = Picture { width: 3, height: 1, pixels: [[0.0; 3], [0.0; 3], [0.25, 0.0, 0.75]] }
  expect Lift { black: 0.125, top: 0.5 }.apply(picture, [true, false, false]).pixels
    == [[0.0; 3], [0.125; 3], [0.3125, 0.125, 0.75]]
}

test "the top is the smaller of white and the display's peak" {
  (display_peak, top) = each((F32(0.5), F32(0.5)), (F32(5), F32(1)), (F32.infinity(), F32(1)))
  expect Lift.for_display(display_peak, 0.25) == Lift { black: 0.25, top }
  expect Lift.for_display(display_peak, top) is none
}

// A float from 0 to just under `limit`: of any size, evenly spread, or one of the last few.
fn any_under(edit rng: random.Rng, limit: F32) -> F32 {
  last = Int(limit.bits()) - 1
  bits = match rng.below(3) {
    0 => rng.below(last + 1)
    1 => min(Int((limit * F32(rng.float())).bits()), last)
    else => max(last - rng.below(8), 0)
  }

  F32.from_bits(u32(bits))
}

test "a sample follows the formula, and ends up from where it was to the top" (seed: u32) {
  var rng = random.new(seed)
  for _ in 0..1000 {
    top = F32.from_bits(any_under(edit rng, 1.0).bits() + 1)
    (black, sample) = (any_under(edit rng, top), any_under(edit rng, top))
    found = Lift { black, top }.raised(sample)
    expected = F64(black) + F64(sample) * (1.0 - F64(black) / F64(top))
    expect F64(found).is_near(expected, 1e-6 * expected + 1e-45)
    expect sample <= found <= top
  }
}
