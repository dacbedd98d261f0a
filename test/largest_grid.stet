// Decodes and renders a million pixels with the largest grid that `decode` accepts, and prints how
// long that took. The picture is as narrow as that grid allows, since each row blends its tables.

import gainmap { Preview }
import random
import ../layers/grid { Shape }
import ../layers/layer { GainLayer }
import ../layers/light { LogLight }
import ../png/png

fn main() {
  var rng = random.new(1)
  (width, height) = (256, 3906)
  shape = Shape { columns: 256, rows: 256, planes: 256 }
  logs: List<LogLight> =
    List.filled_by(shape.node_count(), _ => u16(light.log_of_one + rng.below(256)))
  gains = GainLayer { peak: 2.0, grid: grid.quantize(shape, logs), patches: [] }

  var file = png.begin(Preview { width, height, bytes: rng.bytes(3 * width * height) })
  png.put_chunk(edit file, "gaIN", gains.to_bytes())
  png.finish(edit file)

  start = Clock.monotonic()
  layers = gainmap.decode(file, max_pixels: 1_000_000)
  decoded = Clock.monotonic()
  shown = layers.render()
  rendered = Clock.monotonic()
  Console.print("decode: {(decoded - start).ms()} ms, render: {(rendered - decoded).ms()} ms")

  if not shown.pixels.any(color => color[0] > 1.0) { panic("the grid wasn't applied") }
}
