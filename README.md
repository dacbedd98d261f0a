# gainmap
This package stores a high-dynamic-range picture, such as a dim room with a sunlit window, in a PNG that any viewer can open. A viewer shows an ordinary eight-bit *preview*. One extra chunk, the *gain layer*, says how much to brighten each part of it, so that your program can get the light back for any display. You choose the most bytes that the gain layer may take, which is its *allowance*.

## Save a picture and read it back
Add the package to a program with `stet add PATH/TO/THIS/FOLDER studio/gainmap`. If that program limits which files it may use, `stet needs --fix` lets it save the one below.

```stet
import io
import studio/gainmap { Picture }

fn main() {
  // This is a dim wall beside a sunlit window.
  picture = Picture.filled_by(640, 480, (x, _) => {
    if x < 400 { [0.02, 0.02, 0.02] } else { [900.0, 800.0, 600.0] }
  })

  io.save("window.png", gainmap.encode(picture, 4000))

  layers = gainmap.decode(io.read("window.png"))
  Console.print("{layers.render().row(0)[500][0].round()}")  // 899, at full brightness
  Console.print("{layers.render(4.0).row(0)[500][0].round()}")  // 4, on a display that reaches 4
}
```

A pixel is its red, green and blue in linear light, where 1 is ordinary white, and it's as bright as its brightest channel. If you already have a list of pixels, row by row from the top, write `Picture { width, height, pixels }`.

| Call | What it does |
|-|-|
| `encode(picture, allowance)` | Returns the file. It refuses a negative, infinite or NaN sample, an allowance under `min_allowance`, which is 24, and more than 2^32 pixels. |
| `decode(file)` | Reads both layers, and refuses a damaged file. |
| `layers.render(display_peak)` | Returns linear light for a display, or at full brightness if you leave the peak out. A file with no gain layer gives its preview. |
| `layers.gain_summary()` | Says how the allowance was spent, and gives the picture's exposure, peak and highlight level. |
| `decode_preview(file)` | Returns the eight-bit pixels, even if the gain layer is damaged. |
| `without_gain_layer(file)` | Returns the file with only its preview. It refuses damage, except inside the gain layer. |

## Choose an allowance
The allowance goes to a coarse *grid* of gains, indexed by position and preview level. What's left goes to *patches*, which each store one of the worst pixels in ten bytes. A patch is good to 0.15%, or to 0.3% at the very top of a float's range. Pixels with equal errors all get a patch or all go without, so some bytes may go unspent.

The demo draws a sunlit room at 1280 by 720. Run it with `stet build demo/main.stet -o tmp/demo && tmp/demo`.

    allowance     used        grid  patches  mean error  worst error
          100       94      1x1x16        1       2.04%        33.5%
         1000      996     2x2x128        8       1.18%         9.9%
         4000     3992     2x2x256      218       1.17%         5.9%
        16000    15994     4x4x256     1111       1.16%         3.8%
        64000    63994     4x4x256     5911       1.14%         2.6%

The last 1% is the preview's own rounding to eight bits. A larger picture needs more patches, but no finer a grid.

## Render for a display
A display's peak is a multiple of white, such as 5 for 1,000 nits with white at 200. **It has to be above 0,** or the call panics. If you only know it at run time, check it with `DisplayPeak.of`, which returns none for 0, a negative number or NaN.

```stet
import io
import studio/gainmap { DisplayPeak }

fn main() {
  nits = Env.args().first()?.to_f32() else 1000.0
  display_peak = DisplayPeak.of(nits / 200.0) else {
    Log.line("a display has to reach more than 0 nits")
    return
  }

  shown = gainmap.decode(io.read("window.png")).render(display_peak)
  Console.print("{shown.row(0)[500][0].round()}")  // 5, for 1,000 nits
}
```

Renderers leave a few very bright pixels, often called fireflies, which shouldn't dim the rest. So the package ignores one pixel for each whole 10,000, and calls the brightest that's left the *highlight level*, or white if that's more. The pixels above that level are *strays*, and are stored and patched like any others. With an allowance under 100, and in files from before there were highlight levels, the brightest pixel stands in for the level.

A display that reaches the highlight level gets the whole gain layer. One that has half of the stops from white to there gets half of each gain's stops. A pixel that's still too bright is dimmed to fit, and keeps its hue.

### Lift the shadows
A projector can't tell apart light under its *black level*. For one that starts at 0.02 of white, call `layers.render_lifted(display_peak, black_level: 0.02)`. This works on any file, and an exposure doesn't scale the level.

Call the smaller of white and the display's peak the *top*. Each sample under the top is raised to `black + sample × (1 − black / top)`. A level that isn't from 0 to just under the top fails with `:bad_black_level`. Pure black isn't lifted, and nor is light so dim that it was stored as black.

## Expose a dim or bright frame
Light that rounds to black in the preview is lost unless it gets a patch, so a frame in a renderer's own units may need an exposure. `encode(picture, allowance, :stops(-7.5))` multiplies each sample by 2 to that power, and stores this *exposed frame*. The stops can be from -100 to 100, and a sample that would overflow is refused. An exposure other than 0 takes four bytes, so the smallest allowance is then `min_exposed_allowance`, which is 28.

`layers.own_light()` returns the frame at full brightness with the exposure undone, or none if the file has no gain layer. A sample that would overflow there is the largest float.

Pass `:automatic` to have a whole number of stops chosen from the *lit* pixels, which are those that aren't pure black. The allowance has no say in it, and with no lit pixels it's 0.
1. It starts with the least exposure at which at least half of them reach 1/8 of white.
2. It adds stops, six at most, until at least nine tenths of them reach 1/128 of white.
3. It brings the result within -100 to 100, and then lowers it until no sample would overflow.

Exposing each frame separately makes a shot flicker. To find one exposure for them all, make `var meter = Meter()`, call `meter.add(frame)` for each, and encode them with `:stops(meter.exposure())`. A meter keeps 2 KB, and takes frames of any sizes in any order.

## Limits
- **Automatic exposure can't know that a scene is meant to be dark,** so a night comes out as bright as a day. The deepest shadows can still round to black, and one stray near the largest float can darken the whole frame.
- **A stray with no patch comes back less closely than other pixels do,** since strays share at most nine of the preview's levels. With 4000 bytes, it can be off by a further ninth or so of the stops from the highlight level to the peak. With under about 1000, it can be as dim as the brightest of the rest.
- **A gain layer from another picture isn't detected if it fits,** which means that its grid and its patches lie within the picture. It's applied as if it belonged there.
- **Limit a file that you don't trust.** `decode` and `decode_preview` take a `max_pixels`, which also bounds the work of `render`. Limit the file's size too, since a forged one can take 2 seconds a megabyte to decode.
- **Older code can't decode newer layers.** Code from before there were highlight levels refuses a layer that holds one (version 2), and likewise for exposures (versions 3 and 4).

## Time and memory
These times were measured by hand, and none is proved. On four cores, the demo's room at 3840 by 2160 takes about 140 ms to encode, 45 ms to decode and 20 ms to render. On one, it takes 435, 45 and 50.

An automatic exposure adds about a quarter to the time to encode, and any exposure but 0 needs a copy of the frame. `own_light` adds about a quarter to the time to render. A black level adds about half, and needs a byte for each pixel.

A forged grid costs more. A picture of 256 by 3906 pixels, with the largest grid of 256 by 256 by 256, took 236 to 327 ms to decode and render in 20 runs on four cores (test/largest_grid.stet). About 35 ms of that was decoding. Rendering takes 1 KB for each of a grid's positions, which is at most 64 MB.

## What's proved
These hold for every input, in calls that return. With an exposure, they go by the exposed frame.
- **The allowance.** The file is at most the allowance larger than a PNG of the preview alone. `encode` refuses only what this page says that it does.
- **The preview.** It doesn't depend on the allowance. It reads the same whether the gain layer is there, removed or damaged, unless the damage renames the layer as a chunk of pixels. In one preview, a brighter gray never has a lower level than a dimmer one. A pixel up to an eighth of white gets the same levels whatever is around it, though an automatic exposure can change them.
- **The patches.** Your file holds the patches for your whole allowance, with an exposure or without. No pixel is patched while one with a larger or equal relative error goes without. A pixel only goes without if it's within 0.15%, or there's no room for all whose errors are at least as large. Errors are measured at full brightness, before any patch, and the largest float can be 0.3% off with none.
- **Black.** Pure black is black in the preview, on every display, with any black level and in the frame's own light.
- **The display.** No rendered sample is NaN, negative or above the display's peak.
- **A black level.** Just the levels given above are refused, and 0 changes nothing. No sample gets darker, and none at or above the top changes. Every sample reaches the black level, unless its pixel is black in the preview and has no patch.
- **Exposure.** With an exposure other than 0 and an allowance up to 2 GiB, the preview and every display get what they would from the exposed frame with four bytes less. The layer records the exposure. Every file with a gain layer has its own light, which is finite and never negative. That rests on the exposure's factor being finite and above 0, which is checked on every call.
- **Metering.** A meter refuses just the frames with a bad sample, and is then left as it was. Its answer is from -100 to 100.
- **Untrusted files.** No file can make `decode`, `decode_preview`, `without_gain_layer`, `render` or `render_lifted` panic, short of running out of memory, and the last two always end. What `decode` accepts has at most `max_pixels` pixels, and a grid no finer than the picture.

`encode` isn't proved free of panics, and neither it nor `decode` is proved to end.

## What's only tested
- **Reading a file back.** The rules above are proved of the two layers that `encode` writes, and the gain layer's bytes are proved to read back. That the preview's pixels do, that `decode` finds the layer and that `without_gain_layer` removes just that are tested, and so are those rules on whole files.
- **The formulas.** Relative errors, exposing and undoing it, automatic exposure, the highlight level, rendering and the black level each agree with a plain version.
- **How close a picture comes back,** and even that bright light stays bright. The 4K room is within 1.3% on average. Every patch changes its pixel and leaves it no further off.
- **Halos and bands.** Beside a round window, a flat wall that's no brighter than white comes back as one color, at any allowance and on displays from half of white up. Brighter surfaces do in the tests too, but the promise is smaller. With 16,000 bytes or more, a flat gray surface up to 100 times white has no step of 5% between neighbors, beside a round window that's flat or glows smoothly up to ten million. A surface has to be exactly one color to count as flat.
- **Windows.** With 4000 bytes or more, a flat gray window that's brighter than white and at least 16 by 16 pixels is within 1% at full brightness. The exception is where a flat surface that differs from it by more than 1% shares its preview level.
- **Strays.** At the same exposure, they change no other pixel of the preview by more than 10%. The limit above on how closely they come back is tried on one 4K frame.
- **Damaged and old files.** `decode` refuses damage to any byte, and the other two readers refuse it or give the right answer. The old files in golden/ render bit for bit as they did.

## Find your way in the code
`encode` is in gainmap.stet. It dims the picture with one curve (layers/tone.stet), tries up to 63 shapes of grid (layers/plan.stet), and patches what's left (layers/patches.stet). The gain layer's format is at the top of layers/layer.stet, and layers/render.stet applies it.

NOTES.md has the finer rules, and rules.stet has the proofs that follow a picture from the encoder to a display. The tests of whole files are in tests/, with a file for each subject, and the scripts that try large pictures are in test/.
