// The curve that dims a picture for its preview. It can't be made to fall, or to dim a shadow.
//
// It holds what light is dimmed to, and not the factor that dims it. A factor that's looked up
// changes in steps, so the light that it gave would fall back at each one.

import ./light { log_of_one, steps_per_stop }
import ./pictures { Rgb, brightness, is_gray, is_real_light, is_within, larger }

// Light up to an eighth of white is never dimmed.
pub const midtone_stops = 3
pub const knee = log_of_one - midtone_stops * steps_per_stop
pub const knee_light: F32 = 0.125

// The most light that the preview shows, for each LogLight from the knee up. The first and the last
// also serve all of the light beyond them.
pub type ToneCurve { ceilings: List<F32> } where ceilings.size >= 1
  claim every ceiling in @ceilings { ceiling >= knee_light }
  claim every j in 0..@ceilings.size {
    every i in 0..j { @ceilings[i] <= @ceilings[j] }
  }

// A ceiling that rounding left under an earlier one is raised to it.
pub fn ToneCurve.new(wanted: [F32]) -> ToneCurve {
  require wanted.size >= 1

  var ceilings = List<F32>(), highest = knee_light
  for ceiling in wanted {
    highest = larger(ceiling, highest)
    ceilings.push(highest)
  }

  ToneCurve { ceilings }
}

pub inline fn ToneCurve.dim(self, color: Rgb) -> Rgb {
  claim if is_real_light(color) and is_within(color, knee_light) { identical(result, color) }
  claim if is_gray(color) { is_gray(result) }

  from = brightness(color)
  to = @ceilings[(Int(light.to_log(from)) - knee).clamp(0, @ceilings.size - 1)]
  if from <= to { return color }
  [scaled(color[0], from, to), scaled(color[1], from, to), scaled(color[2], from, to)]
}

// The brightest channel gets exactly `to`, which dividing and multiplying might miss.
inline fn scaled(sample: F32, from: F32, to: F32) -> F32 {
  if sample == from { to } else { sample * (to / from) }
}

pub proof fn ToneCurve.keeps_order(self, dimmer: Rgb, brighter: Rgb) {
  require is_gray(dimmer), is_gray(brighter), dimmer[0] <= brighter[0]

  claim every channel in 0..3 {
    light.to_level(@dim(dimmer)[channel]) <= light.to_level(@dim(brighter)[channel])
  }

  light.logs_keep_order(brightness(dimmer), brightness(brighter))
  light.levels_keep_order(@dim(dimmer)[0], @dim(brighter)[0])
}
