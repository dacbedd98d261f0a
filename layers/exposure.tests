test "a whole exposure's factor is an exact power of two" {
  for stops in -100..=100 {
    expect factor_for(F32(stops)).bits() == u32(127 + stops) << 23
  }
}

test "any exposure's factor is as close as a float can tell" {
  for thousandths in -100_000..=100_000 {
    stops = F32(thousandths) / 1000.0
    expect (F64(factor_for(stops)) / F64(2).pow(F64(stops))).is_near(1.0, 1.2e-7)
  }
}
