fn above_white(strays: List<F32>) -> Highlights {
  Highlights { peak: strays.max() else 1.0, highlight_level: 1.0, strays }
}

// The levels of white and then of each stray, above a picture that reaches just white.
fn levels_for(strays: List<F32>) -> List<u8> {
  ceilings = make_room([1.0], above_white(strays))
  ([F32(1)] + strays).map(stray => light.to_level(ceilings[light.to_log(stray) - light.log_of_one]))
}

test "strays take only the levels that their stops would fill, and nine at most" {
  expect levels_for([]) == [255]
  expect levels_for([1.025]) == [253, 255]
  expect levels_for([each(F32(1.2), 1000.0, F32.max_value())]) == [246, 255]
}

test "strays that are barely above the rest change nothing" {
  expect make_room([0.5, 1.0], above_white([1.005])) == [0.5, 1.0]
}

test "the empty stops under a stray get no levels" {
  expect levels_for([1.01, 1.03, 2.0, F32.max_value()]) == [246, 252, 253, 254, 255]
}

test "strays that have to share levels are spread evenly over them" {
  strays = List.filled_by(18, stops => F32(stops + 1).exp2())
  expect levels_for(strays)[1..] == List.filled_by(18, i => u8(247 + i / 2))
}
