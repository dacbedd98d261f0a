test "a lone highlight is always sampled, a wall is thinned out, and black is skipped" {
  picture = Picture.filled_by(100, 100, (x, y) => {
    if (x, y) == (7, 9) {
      [0.0, 64.0, 0.0]
    } else {
      [if y < 50 { F32(0.1) } else { 0.0 }; 3]
    }
  })

  bytes = picture.pixels.flat_map(color => color.map(light.to_level))
  survey = Survey(picture, Preview { width: 100, height: 100, bytes })
  highlight = Sample { x: 7, y: 9, level: 255, gain: light.to_log(64.0) }
  for samples in [survey.to_fit, survey.to_judge] {
    expect samples.has(highlight) and samples.all(sample => sample.y < 50)
    expect (samples.size - quota_per_level).abs() < quota_per_level / 5
    expect samples.sum(sample => survey.weight(sample.level)).is_near(5000.0, 1000.0)
  }

  expect survey.to_fit.filter(sample => survey.to_judge.has(sample)) == [highlight]
  expect survey.weight(255) == 1.0
  expect survey.wall_level == light.to_level(0.1)
}
