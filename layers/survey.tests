import ./pictures { clipped_preview }

test "a lone highlight is always sampled, a wall is thinned out, and black is skipped" {
  picture = Picture.filled_by(100, 100, (x, y) => {
    if (x, y) == (7, 9) {
      [0.0, 64.0, 0.0]
    } else {
      [if y < 50 { F32(0.1) } else { 0.0 }; 3]
    }
  })

  survey = Survey(picture, clipped_preview(picture), highlight.find(picture))
  lone = Sample { x: 7, y: 9, level: 255, gain: light.to_log(64.0) }
  for samples in [survey.to_fit, survey.to_judge] {
    expect samples.has(lone) and samples.all(sample => sample.y < 50)
    expect (samples.size - quota_per_level).abs() < quota_per_level / 5
    expect samples.sum(sample => survey.weight(sample.level)).is_near(5000.0, 1000.0)
  }

  expect survey.to_fit.filter(sample => survey.to_judge.has(sample)) == [lone]
  expect survey.weight(255) == 1.0 and survey.top_ordinary_level == light.to_level(0.1)
  for level, is_uniform in survey.uniform_levels {
    expect is_uniform == (level == 0 or level == light.to_level(0.1))
  }
}

fn has_flat_highlight(light_at: fn(Int, Int) -> F32) -> Bool {
  picture = Picture.filled_by(6, 6, (x, y) => [light_at(x, y); 3])
  Survey(picture, clipped_preview(picture), highlight.find(picture)).uniform_levels[255]
}

test "a bright surface is flat if it has two pixels each way, or two along the frame's edge" {
  (left, top, width, height) =
    each((2, 2, 2, 2), (2, 0, 2, 1), (2, 5, 2, 1), (0, 2, 1, 2), (5, 2, 1, 2))
  expect has_flat_highlight((x, y) => {
    if left <= x < left + width and top <= y < top + height { 50.0 } else { F32(2 + x + 6 * y) }
  })
}

test "a sky that only changes along one axis isn't flat" {
  // Its first and last lines are left out, since they're slivers along the frame's edge.
  expect not has_flat_highlight((x, _) => if 0 < x < 5 { F32(2 + x) } else { 0.1 })
  expect not has_flat_highlight((_, y) => if 0 < y < 5 { F32(2 + y) } else { 0.1 })
}
