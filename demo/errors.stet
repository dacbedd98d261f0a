import gainmap { Picture }

// Returns the mean and the largest of the pixels' relative errors, in percent.
pub fn compare(original: Picture, decoded: Picture) -> (F64, F64) {
  var total = 0.0, worst = 0.0
  for i, color in original.pixels {
    var miss = 0.0, brightness = 1.0 / 3295.0
    for channel, light in color {
      miss = max(miss, (decoded.pixels[i][channel] - light).abs())
      brightness = max(brightness, light)
    }

    total += miss / brightness
    worst = max(worst, miss / brightness)
  }

  (100.0 * total / F64(original.pixels.size), 100.0 * worst)
}
