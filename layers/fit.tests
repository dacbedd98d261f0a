fn samples_of(level_and_steps: fn(Int, Int) -> (Int, Int)) -> List<Sample> {
  List.filled_by(400, i => {
    (level, steps) = level_and_steps(i % 20, i / 20)
    Sample { x: u32(i % 20), y: u32(i / 20), level: u8(level), gain: u16(light.log_of_one + steps) }
  })
}

// In 256ths of a stop.
fn worst_miss(shape: Shape, fitted: [Sample], judged: [Sample]) -> F32 {
  layout = Layout(shape, 20, 20)
  logs = layout.fit(fitted, [false; 256]).logs()
  misses = judged.map(sample => (layout.interpolate(logs, sample) - F32(sample.gain)).abs())
  misses.max() else panic("no samples")
}

test "gains that slope along every axis are recovered, right up to the borders" {
  samples = samples_of((x, y) => {
    level = (37 * x + 101 * y) % 256
    (level, 5 * x + 3 * y + 8 * level)
  })

  shape = Shape { columns: each(2, 4), rows: each(2, 3), planes: each(2, 5) }
  expect worst_miss(shape, samples, samples) < 16.0
}

test "a ragged edge of twelve stops doesn't leak, even inside a single cell" {
  samples =
    samples_of((x, y) => if (x * x + y) % 7 < 3 { (250, 12 * 256 + 4 * x) } else { (40, 0) })
  expect worst_miss(Shape { columns: 2, rows: 2, planes: 4 }, samples, samples) < 2.0
}

test "nodes with no samples follow their neighbors" {
  samples = samples_of((x, _) => (200, if x < 10 { 100 } else { 300 }))
  fitted = samples.filter(sample => sample.x < 15)
  judged = samples.filter(sample => sample.x >= 18)
  expect worst_miss(Shape { columns: 20, rows: 1, planes: 1 }, fitted, judged) < 2.0
}

test "the planes that a wall reads are uniform, and the others still follow the samples" {
  samples = samples_of((x, y) => (85 * (y % 4), 40 * x))

  // The planes are at the levels 0, 85, 170 and 255.
  (level, uniform_planes) =
    each((0, 0b0000), (1, 0b0011), (85, 0b0010), (86, 0b0110), (171, 0b1100), (255, 0b1000))
  var uniform_levels = [false; 256]
  uniform_levels[level] = true
  layout = Layout(Shape { columns: 2, rows: 1, planes: 4 }, 20, 20)
  logs = layout.fit(samples, uniform_levels).logs()
  for plane in 0..4 {
    slope = logs[2 * plane + 1] - logs[2 * plane]
    expect if ((uniform_planes >> plane) & 1) == 1 {
      slope == 0.0
    } else {
      slope.is_near(760.0, 8.0)
    }
  }
}

test "with no samples, nothing is brightened" {
  fitted = Layout(Shape { columns: 2, rows: 2, planes: 2 }, 5, 5).fit([], [false; 256])
  expect fitted.logs().all(log => log == F32(light.log_of_one))
}
