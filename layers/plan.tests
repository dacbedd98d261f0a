import ./layer { GainLayer }
import ./pictures { clipped_preview }

fn plan_for(budget: Size, light_at: fn(Int, Int) -> F32) -> GainLayer {
  picture = Picture.filled_by(16, 16, (x, y) => [light_at(x, y); 3])
  highlights = Highlights { peak: 1000.0, highlight_level: 1000.0, strays: [] }
  (gains, chosen) = spend(budget, picture, clipped_preview(picture), highlights, [])
  GainLayer { peak: highlights.peak, grid: gains, patches: chosen }
}

fn hills(x: Int, y: Int) -> F32 { (4.0 + (F32(x) / 2.0).sin() + (F32(y) / 2.0).cos()).exp2() }

test "a larger budget buys a finer grid" {
  columns = [min_budget, 30, 70, 200].map(budget => plan_for(budget, hills).grid.shape.columns)
  expect columns == [1, 4, 7, 13]
}

test "scattered sparks get patches, and not a finer grid" {
  planned = plan_for(min_budget + 50, (x, y) => if (16 * y + x) % 53 == 7 { 16.0 } else { 2.0 })
  expect planned.grid.shape == smallest_shape
  expect planned.patches.map(patch => patch.pixel) == [7, 60, 113, 166, 219]
}

test "the bytes that a grid leaves over go to patches" {
  budget = each(min_budget..min_budget + 40)
  size = plan_for(budget, hills).to_bytes().size
  expect budget - patch_size < size <= budget
}

test "a lamp keeps a fine grid when the dark around it takes the patches" {
  // The budget could patch all 64 of the lamp's pixels, but the dark ones are 46% off.
  planned = plan_for(min_budget + 640, (x, y) => if x < 4 { hills(x, y) } else { 0.00014 })
  expect planned.grid.shape.rows >= 7
}
