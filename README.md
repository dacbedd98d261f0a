# gainmap
Stores a high-dynamic-range picture in two layers. The file is an ordinary eight-bit PNG, the *preview*, which any viewer can open. One extra chunk, the *gain layer*, says how much to brighten each part of it, in no more bytes than you allow.

Add it to a program with `stet add PATH/TO/THIS/FOLDER studio/gainmap`.

```stet
import studio/gainmap { Picture }

fn main() {
  // Linear light, where 1 is ordinary white. This is a dim wall beside a sunlit window.
  picture = Picture.filled_by(640, 480, (x, _) => {
    if x < 400 { [0.02, 0.02, 0.02] } else { [900.0, 800.0, 600.0] }
  })

  file = gainmap.encode(picture, 4000)  // These bytes can be saved as a .png.

  layers = gainmap.decode(file)
  Console.print("{layers.render().row(0)[500][0].round()}")  // 899, at full brightness
  Console.print("{layers.render(4.0).row(0)[500][0].round()}")  // 4, for a display that reaches 4
}
```

| Call | What it does |
|-|-|
| `Picture { width, height, pixels }` | Holds a `[red, green, blue]` of F32s for each pixel, row by row from the top. |
| `encode(picture, allowance)` | Returns the file. It refuses negative, infinite and NaN pixels, and an allowance under `min_allowance`, which is 24. |
| `decode(file, max_pixels)` | Reads both layers, and refuses a damaged file. `max_pixels` is optional, and is for files that you don't trust. |
| `layers.render(display_peak)` | Returns linear light for a display that reaches that multiple of white, such as 5 for 1,000 nits with white at 200. Leave it out for the full brightness. |
| `layers.gain_summary()` | Says what the allowance was spent on. |
| `decode_preview(file, max_pixels)` | Returns the eight-bit pixels, even if the gain layer is damaged. |
| `without_gain_layer(file)` | Returns the file with only its preview. |

## How it works
1. **The preview** leaves shadows alone, and squeezes brighter light under white with curves that are the same everywhere up to white, and adapt to each region above it (layers/tone.stet).
2. **The grid** holds the logarithm of the missing gain, by column, row and preview level. A window and the wall beside it have different levels, so they read different nodes, and there's no halo (layers/grid.stet).
3. **Its size** is chosen by fitting up to 63 shapes, and judging each by the error that's left once its spare bytes have gone to patches (layers/plan.stet).
4. **A patch** stores one pixel's own color, to 0.15%, in ten bytes (layers/patches.stet).
5. **Rendering** looks each gain up in tables that are made once for the display (layers/render.stet).

The gain layer's format is at the top of layers/layer.stet, and NOTES.md has the finer rules.

## What an allowance buys
The demo draws a room whose sun is over 100,000 times as bright as its shadows, at 1280 by 720, and saves it as room.png. Run it with `stet build demo/main.stet -o tmp/demo && tmp/demo`.

    allowance     used        grid  patches  mean error  worst error
          100       96       2x2x8        2       4.33%       144.3%
         1000      998      4x4x32       37       1.27%        24.0%
         4000     3998      7x7x64       65       1.14%        10.5%
        16000    15996     7x7x128      932       1.13%         4.3%
        64000    63996     7x7x128     5732       1.11%         2.7%

The last 1% is the preview's own rounding to eight bits. The grid that a picture needs doesn't grow with its resolution, but the number of patches does.

On four cores, the same room at 3840 by 2160 takes about 140 ms to encode, 45 ms to decode and 20 ms to render. On one, it takes 435, 45 and 50.

## What's proved
- The step that adds the gain layer to a file adds no more than the allowance, and leaves the preview's bytes as they were.
- Given each pixel's error, those that are chosen for patches are in order, largest first, and none that's left out has a larger one. Measuring the errors, and using up the room for patches, are only tested.
- No grid can brighten a black pixel of the preview, on any display. That a black pixel is black in the preview, and gets no patch, is only tested.
- On a display that reaches white or more, neither the grid nor a patch gives a value above its peak.
- No file can make `decode`, `decode_preview` or `without_gain_layer` panic, short of running out of memory.

## What's only tested
- On generated pictures, from `encode` to `render`: the preview's pixels are the same with any gain layer or none, the allowance and the order of the patches are kept, black stays black, and nothing exceeds the display.
- A hard edge gets no halo. Damage to any byte of a file is refused, and the preview survives it in the gain layer.
- Rendering agrees with a plain version that has no tables. The PNG reader reads what the writer wrote, and streams from zlib.
- A 4K frame comes back within 1.3% on average (test/full_size.stet).

`encode` and `render` aren't proved free of panics, so some of their indexes and sums are checked at run time.
