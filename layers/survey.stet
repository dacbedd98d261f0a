// Picks the pixels that grids are fitted to and judged on, so that trying many grids takes no
// longer for a large picture than for a small one.
//
// Each preview level gets the same quota. A plain random sample would nearly miss the sun.

import parallel
import ./highlight { Highlights }
import ./light { LogLight }
import ./pictures { Picture, Preview, brightness, level_at, work_parts }

const quota_per_level = 384

// `gain` is what would bring this pixel's preview back to its true brightness.
pub data Sample { x: u32, y: u32, level: u8, gain: LogLight }

// The two lists have different pixels where a level has enough of them, so that a grid gets no
// credit for learning its samples' noise.
pub data Survey {
  to_fit: List<Sample>,
  to_judge: List<Sample>,
  level_counts: [Int; 256],

  // Whether each level needs the same gain at every position, since a halo would show there. Those
  // are the levels with a pixel that's no brighter than white, or that's in a flat surface.
  uniform_levels: [Bool; 256],

  // The levels above this hold only strays.
  top_ordinary_level: u8 = 0,
}

// How many of the picture's pixels a sample stands for.
pub inline fn Survey.weight(self, level: u8) -> F64 {
  F64(max(@level_counts[level], quota_per_level)) * (1.0 / F64(quota_per_level))
}

pub fn Survey.new(picture: Picture, preview: Preview, highlights: Highlights) -> Survey {
  require picture.width == preview.width, picture.height == preview.height

  level_counts = count_levels(preview)
  uniform_levels = find_uniform_levels(picture, preview)

  // A pixel is picked if its hash is this near one end of the range. No gain can brighten level 0.
  var reaches = [0; 256]
  for level in 1..256 {
    reaches[level] = (quota_per_level << 32) / max(level_counts[level], 1)
  }

  parallel.fold(
    picture.height,
    work_parts,
    Survey { to_fit: [], to_judge: [], level_counts, uniform_levels },
    (edit survey, y) => {
      row = preview.row(y)
      for x in 0..picture.width {
        level = level_at(row, x)
        hash = scramble(y * picture.width + x)
        if min(hash, ~hash) >= reaches[level] { continue }

        original = brightness(picture.row(y)[x])
        if original <= highlights.highlight_level {
          survey.top_ordinary_level = max(survey.top_ordinary_level, level)
        }

        gain = light.to_log(original / light.level_lights[level])
        sample = Sample { x: u32(x), y: u32(y), level, gain }
        if hash < reaches[level] { survey.to_fit.push(sample) }
        if ~hash < reaches[level] { survey.to_judge.push(sample) }
      }
    },
    (edit survey, take later) => {
      survey.to_fit.extend(later.to_fit)
      survey.to_judge.extend(later.to_judge)
      survey.top_ordinary_level = max(survey.top_ordinary_level, later.top_ordinary_level)
    },
  )
}

// This looks at every pixel, since the samples could miss a small wall.
fn find_uniform_levels(picture: Picture, preview: Preview) -> [Bool; 256] {
  parallel.fold(
    picture.height,
    work_parts,
    [false; 256],
    (edit found, y) => {
      row = preview.row(y)
      for x, color in picture.row(y) {
        level = level_at(row, x)
        if not found[level] and (brightness(color) <= 1.0 or is_in_flat_surface(picture, x, y)) {
          found[level] = true
        }
      }
    },
    (edit found, take later) => {
      for level in 0..256 { found[level] = found[level] or later[level] }
    },
  )
}

// A surface is flat if it's exactly one color. One equal neighbor isn't enough to show that, since
// a sky that only changes from row to row needs gains that follow it. But at the frame's edge, a
// window may leave just a sliver of a flat surface.
inline fn is_in_flat_surface(picture: Picture, x: Size, y: Size) -> Bool {
  pixel = y * picture.width + x
  matches_left = x > 0 and picture.pixels[pixel - 1] == picture.pixels[pixel]
  matches_above = y > 0 and picture.pixels[pixel - picture.width] == picture.pixels[pixel]
  (matches_left and (matches_above or y == 0 or y == picture.height - 1))
    or (matches_above and (x == 0 or x == picture.width - 1))
}

fn count_levels(preview: Preview) -> [Int; 256] {
  parallel.fold(
    preview.height,
    work_parts,
    [0; 256],
    (edit counts, y) => {
      row = preview.row(y)
      for x in 0..preview.width { counts[level_at(row, x)] += 1 }
    },
    (edit counts, take later) => {
      for level in 0..256 { counts[level] += later[level] }
    },
  )
}

// A hash, since a fixed stride could fall in step with a pattern in the picture.
inline fn scramble(position: Int) -> u32 {
  mixed = u64.wrap(position) *% 0x9e37_79b9_7f4a_7c15
  u32(((mixed ^ (mixed >> 32)) *% 0xbf58_476d_1ce4_e5b9) >> 32)
}
