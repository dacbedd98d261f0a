test to_log {
  0.0             => 0
  -0.0            => 0
  1.0             => 0x7f00
  3.0             => 0x8096
  F32.max_value() => max_log
}

test to_level {
  0.0   => 0
  0.18  => 118
  1.0   => 255
  900.0 => 255
}

expect from_log(0).bits() == 0 and from_log(log_of_one) == 1.0 and from_log(max_log).is_finite()

test "every level survives a trip through linear light" {
  for level in 0..256 { expect to_level(level_lights[level]) == level }
}

test "every logarithm of a normal float survives a trip through linear light" {
  for log in 256..=max_log { expect to_log(from_log(u16(log))) == log }
}

test "a logarithm is within 0.15% of its light" (bits: u32) {
  light = F32.from_bits(0x80_0000 + bits % 0x7e00_0000)
  expect (from_log(to_log(light)) / light - 1.0).abs() < 0.0015
}
