// Draws a sunlit room, shows what several allowances buy, and saves it as room.png.

import gainmap
import io
import ./errors
import ./room

fn main() {
  picture = room.draw(1280, 720)

  Console.print("allowance     used        grid  patches  mean error  worst error")
  for allowance in [100, 1000, 4000, 16_000, 64_000] {
    layers = gainmap.decode(gainmap.encode(picture, allowance))
    spent = layers.gain_summary() else panic("encode always writes a gain layer")
    (mean, worst) = errors.compare(picture, layers.render())
    cells = [
      "{allowance}".pad_start(9),
      "{spent.size}".pad_start(9),
      "{spent.columns}x{spent.rows}x{spent.levels}".pad_start(12),
      "{spent.patches}".pad_start(9),
      "{mean.to_fixed(2)}%".pad_start(12),
      "{worst.to_fixed(1)}%".pad_start(13),
    ]

    Console.print(cells.join(""))
  }

  file = gainmap.encode(picture, 16_000)
  io.save("room.png", file)
  Console.print("\nSaved room.png, of {file.size} bytes.\n")

  layers = gainmap.decode(file)
  for display_peak in [F32(1), 4.0, 50.0, 10_000.0] {
    shown = layers.render(display_peak)
    (sun, wall, hearth) = (shown.row(95)[821], shown.row(300)[560], shown.row(420)[250])
    Console.print(
      "On a display that reaches {display_peak}, the sun is {sun[0].to_fixed(1)}, "
        + "the wall {wall[0].to_fixed(3)} and the hearth {hearth[0]}."
    )
  }
}
