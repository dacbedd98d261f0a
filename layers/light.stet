// The three ways that an amount of light is written, and the tables that convert between them.
//
// - Linear light is an F32, in which 1 is the white of an ordinary display.
// - A level is an eight-bit sRGB value, as the preview has. The highlight level and a black level
//   are linear light, and so are always named in full.
// - A LogLight is a logarithm in 256ths of a stop, as the gain layer has. A stop is a factor of
//   two.

pub const steps_per_stop = 256

// The high byte of a LogLight is an F32's exponent field, so 0 stands for no light at all, and
// every LogLight stands for a finite number.
pub const max_log = 255 * steps_per_stop - 1
pub const log_of_one = 127 * steps_per_stop

pub type LogLight = u16 where it <= max_log

// The mantissa bits of 2^(i / 256).
const mantissas = List.filled_by(256, i => { F32((F64(i) / 256.0).exp2()).bits() & 0x7f_ffff })

// The logarithm of a mantissa, by its top twelve bits.
const mantissa_logs = List.filled_by(4096, i => {
  u16(((1.0 + (F64(i) + 0.5) / 4096.0).log2() * 256.0).round().to_int_clamped(0, 256))
})

pub inline fn from_log(log: LogLight) -> F32 {
  claim result.is_finite() and result >= 0.0

  F32.from_bits((u32(log >> 8) << 23) | mantissas[log & 255])
}

// Returns the nearest LogLight to a finite amount of light. The sign is ignored, so that -0 is
// black.
pub inline fn to_log(light: F32) -> LogLight {
  bits = light.bits()
  u16(min(((bits >> 23) & 255) * 256 + u32(mantissa_logs[(bits >> 11) & 4095]), max_log))
}

pub fn to_logs(color: [F32; 3]) -> [LogLight; 3] {
  [to_log(color[0]), to_log(color[1]), to_log(color[2])]
}

// Rounds a logarithm that was interpolated or fitted.
pub inline fn nearest_log(log: F32) -> LogLight { u16((log + 0.5).to_int_clamped(0, max_log)) }

pub const level_lights = List.filled_by(256, level => {
  value = F64(level) / 255.0
  F32(if value <= 0.04045 { value / 12.92 } else { ((value + 0.055) / 1.055).pow(2.4) })
})

// With this many steps from black to white, even the darkest levels are five steps apart.
const level_steps = 16_384

const levels = List.filled_by(level_steps + 1, i => {
  light = F64(i) / F64(level_steps)
  value = if light <= 0.0031308 { light * 12.92 } else { 1.055 * light.pow(1.0 / 2.4) - 0.055 }
  u8((value * 255.0).round().to_int_clamped(0, 255))
})

// Returns the level that shows an amount of light. Anything brighter than white is white.
pub inline fn to_level(light: F32) -> u8 {
  levels[(light * F32(level_steps) + 0.5).to_int_clamped(0, level_steps)]
}

pub inline fn mix(from: F32, to: F32, share: F32) -> F32 { from + (to - from) * share }

// The build works these out, since a proof can't read through a large table.
const mantissa_logs_rise: Bool = mantissa_logs.is_sorted()
const levels_rise: Bool = levels.is_sorted()

pub proof fn logs_keep_order(a: F32, b: F32) {
  require 0.0 <= a <= b <= F32.max_value()

  claim to_log(a) <= to_log(b)

  prove mantissa_logs_rise and mantissa_logs.is_sorted()

  (low, high) = (a.bits(), b.bits())
  prove ((low >> 23) & 255) < ((high >> 23) & 255)
    or (((low >> 23) & 255) == ((high >> 23) & 255)
      and ((low >> 11) & 4095) <= ((high >> 11) & 4095))
}

pub proof fn levels_keep_order(a: F32, b: F32) {
  require 0.0 <= a <= b <= F32.max_value()

  claim to_level(a) <= to_level(b)

  prove levels_rise and levels.is_sorted()
}
