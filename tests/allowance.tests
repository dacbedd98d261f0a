// The gain layer never adds more bytes than it was allowed.

import gainmap {
  Exposure, decode, encode, min_allowance, min_exposed_allowance, without_gain_layer,
}
import ./scenes { any_picture, dim_room }

pub fn expect_within_allowance(file: [u8], allowance: Int) {
  added = file.size - without_gain_layer(file).size
  expect added <= allowance and decode(file).gain_summary()?.size == added
}

test "the gain layer stays within its allowance" (seed: u32, extra: u16) {
  allowance = min_allowance + extra % 1000
  expect_within_allowance(encode(any_picture(seed), allowance), allowance)
}

test "with any other exposure, the smallest allowance is 28" {
  exposure: Exposure = each(:stops(10.0), :stops(1e-40), :automatic)
  expect_within_allowance(encode(dim_room(), 28, exposure), 28)
  expect min_exposed_allowance == 28
  expect encode(dim_room(), Int.max_value(), exposure) succeeds
  for allowance in [27, 23, Int.min_value()] {
    expect encode(dim_room(), allowance, exposure) fails :allowance_too_small_for_exposure
  }
}
