// Gives the preview's top few levels to the strays, which are the pixels above the highlight level.
//
// If they were just clipped, they'd share a level and a gain with the brightest ordinary pixels,
// and any that had no patch would be lost.

import ./curve { knee_light }
import ./highlight { Highlights }
import ./light { level_lights }

// These take 7.8% off white. That leaves room for rounding, in the 10% that strays may change the
// rest of the preview.
const max_levels = 9

// A level near white is a little less than this many steps of a LogLight. Giving strays more levels
// than that would raise their contrast.
const steps_per_level = 4

// Takes a curve's ceilings up to the highlight level, and returns them up to the brightest stray.
pub fn make_room(ceilings: [F32], highlights: Highlights) -> List<F32> {
  highlight_log = Int(light.to_log(highlights.highlight_level))
  logs = highlights.strays
    .map(stray => Int(light.to_log(stray)))
    .filter(log => log > highlight_log)
    .sorted()
  peak_log = logs.last() else highlight_log
  levels = min((peak_log - highlight_log) / steps_per_level, max_levels)
  if levels == 0 { return ceilings }

  squeeze = (level_lights[255 - levels] - knee_light) / (1.0 - knee_light)
  var extended = ceilings.map(ceiling => knee_light + (ceiling - knee_light) * squeeze)

  // Each group gets a level. They're made as narrow as they can be, so no level is spent on the
  // empty stops under a stray.
  width = (peak_log - highlight_log).partition_point(tried => group_tops(logs, tried).size > levels)
  tops = group_tops(logs, max(width, steps_per_level))
  for log in highlight_log + 1..=peak_log {
    extended.push(level_lights[256 - tops.count(top => top >= log)])
  }

  extended
}

// Splits sorted logarithms into groups that each fit in `width` steps, and returns their largest.
fn group_tops(logs: [Int], width: Int) -> List<Int> {
  var tops = List<Int>()
  for log in reverse logs {
    if tops.last() is some(top) and top - log < width { continue }
    tops.push(log)
  }

  tops
}
