fn stops(count: Int) -> LogLight { u16(light.log_of_one + 256 * count) }

test "a gain is interpolated along all three axes, as a logarithm" {
  // A column adds two stops, a row four and a plane ten.
  logs = List.filled_by(8, i => stops(2 * (i % 2) + 4 * (i / 2 % 2) + 10 * (i / 4)))
  tables = quantize(Shape { columns: 2, rows: 2, planes: 2 }, logs).tables(1.0)
  places = axis.places(3, 2)
  (x, y, level) = (each(0..3), each(0..3), each(0, 51, 255))
  found = gain(tables.for_row(places[y]), places[x], u8(level)).log2()
  expect found.is_near(F32(x + 2 * y + 10 * level / 255), 0.02)
}

test "half of the weight gives half of the stops" {
  tables = quantize(Shape { columns: 1, rows: 1, planes: 1 }, [stops(6)]).tables(0.5)
  at = axis.places(1, 1)[0]
  expect gain(tables.for_row(at), at, 200) == 8.0
}

test "a node is rounded by at most half of its plane's step" (a: u16, b: u16, c: u16) {
  logs: List<LogLight> = [a / 2, b / 2, c / 2, 7, 7, 200]
  grid = quantize(Shape { columns: 3, rows: 1, planes: 2 }, logs)
  for i in 0..3 {
    expect (grid.logs()[i] - F32(logs[i])).abs() <= F32(grid.scales[0].step) / 2.0
  }

  expect grid.logs()[3..] == [7.0, 7.0, 200.0]
}

test "a plane can span every logarithm" {
  grid = quantize(Shape { columns: 2, rows: 1, planes: 1 }, [0, light.max_log])
  expect grid.nodes == [0, 255] and grid.scales == [Scale { base: 0, step: 255 }]
}
