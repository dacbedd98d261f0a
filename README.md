# gainmap
Stores a high-dynamic-range picture in two layers. The file is an ordinary eight-bit PNG, the *preview*, which any viewer can open. One extra chunk, the *gain layer*, says how much to brighten each part of it, in no more bytes than you allow.

Add it to a program with `stet add PATH/TO/THIS/FOLDER studio/gainmap`.

```stet
import studio/gainmap { Picture }

fn main() {
  // Linear light, where 1 is ordinary white. This is a dim wall beside a sunlit window.
  picture = Picture.filled_by(640, 480, (x, _) => {
    if x < 400 { [0.02, 0.02, 0.02] } else { [900.0, 800.0, 600.0] }
  })

  file = gainmap.encode(picture, 4000)  // These bytes can be saved as a .png.

  layers = gainmap.decode(file)
  Console.print("{layers.render().row(0)[500][0].round()}")  // 899, at full brightness
  Console.print("{layers.render(4.0).row(0)[500][0].round()}")  // 4, for a display that reaches 4
}
```

| Call | What it does |
|-|-|
| `Picture { width, height, pixels }` | Holds a `[red, green, blue]` of F32s for each pixel, row by row from the top. |
| `encode(picture, allowance, exposure)` | Returns the file. It refuses negative, infinite and NaN pixels, and an allowance under `min_allowance`, which is 24. `exposure` is optional, and is `:automatic` or a number of stops, such as `:stops(-7.5)`. |
| `Meter()`, `meter.add(picture)`, `meter.exposure()` | Finds one automatic exposure for many frames, without encoding them. |
| `decode(file, max_pixels)` | Reads both layers, and refuses a damaged file. `max_pixels` is optional, and is for files that you don't trust. It bounds the work of `render` too. Limit such a file's size as well, since a forged one can take 2 seconds a megabyte to decode. |
| `layers.render(display_peak)` | Returns linear light for a display that reaches that multiple of white, such as 5 for 1,000 nits with white at 200. Leave it out for the full brightness. |
| `layers.render_lifted(display_peak, black_level)` | Does the same, with the shadows lifted for a display that goes no darker than `black_level`. Both are optional. It refuses a black level that the display can't have. |
| `layers.own_light()` | Returns the frame in its own units, or none if the file has no gain layer. |
| `layers.gain_summary()` | Says what the allowance was spent on, and gives the picture's `exposure`, `peak` and `highlight_level`. |
| `decode_preview(file, max_pixels)` | Returns the eight-bit pixels, even if the gain layer is damaged. |
| `without_gain_layer(file)` | Returns the file with only its preview. It refuses damage, except inside the gain layer. |

## Exposure
The package takes 1 as white, so a frame in a renderer's own units may need an exposure. That's from -100 to 100 stops, and is 0 if you leave it out. Each sample is multiplied by 2 to that power, and this *exposed frame* is what's stored. The preview, the patches, the peak, the highlight level and every display go by it. A sample that would overflow is refused, with its pixel's position.

An exposure other than 0 takes four bytes of the allowance, so the smallest is then `min_exposed_allowance`, which is 28. `encode` then holds an exposed copy of the frame while it works. Its gain layer has version 3 or 4, which code from before there were exposures refuses to `decode`.

`own_light` gives the picture at full brightness with the exposure undone, for compositing. A sample that would overflow there is the largest float.

### Automatic exposure
This is a whole number of stops. It goes by every *lit* pixel, which is one that isn't pure black, and a pixel is as bright as its brightest channel.
1. Start with the least exposure at which at least half of the lit pixels reach 1/8 of white.
2. So that a big window doesn't cost you the room, add stops, six at most, until at least nine tenths of them reach 1/128 of white.
3. Bring the result within -100 to 100. Then lower it, if need be, until no sample would overflow.

With no lit pixels it's 0, and the allowance has no say in it. **It can't know that a scene is meant to be dark,** so a night comes out as bright as a day. **The deepest shadows can still round to black.** Step 3 counts fireflies, so one near the largest float can darken the whole frame.

### One exposure for a shot
Exposing each frame separately makes a shot flicker. A `Meter` takes frames one at a time, in any order and of any sizes, and gives the automatic exposure of all their pixels so far. It keeps 2 KB, however many there are. It refuses a frame with a bad sample as `encode` does, and counts none of it.

```stet
import studio/gainmap { Meter, Picture }

// A dim wall, and a lamp that's being turned up.
fn frame(number: Int) -> Picture {
  Picture.filled_by(640, 480, (x, _) => [if x < 400 { 0.0001 } else { 0.25 * F32(number) }; 3])
}

fn main() {
  var meter = Meter()
  for number in 1..=3 { meter.add(frame(number)) }
  stops = meter.exposure()  // 11

  for number in 1..=3 {
    file = gainmap.encode(frame(number), 4000, :stops(stops))

    own = gainmap.decode(file).own_light() else panic("encode always writes a gain layer")
    (wall, lamp) = (own.row(0)[0][0], own.row(0)[500][0])
    Console.print("{wall.to_fixed(4)} {lamp.to_fixed(2)}")  // 0.0001, and 0.25, 0.50 or 0.75
  }
}
```

## A display's black level
A projector can't tell apart light under a certain level, so shadows run together on it. Give `render_lifted` that *black level* as a multiple of white, like the display's peak. Left out, it's 0, which gives exactly what `render` does.

Call the smaller of white and the display's peak the *top*. In the picture that `render` gives, each sample under the top is raised to `black + sample × (1 − black / top)`, and the others stay exactly as they are. Red, green and blue are raised separately.

```stet
import studio/gainmap { Picture }

fn main() {
  // Pure black, two shadows that the projector would run together, and a lamp.
  lights: [F32; 4] = [0.0, 0.002, 0.01, 4.0]
  picture = Picture.filled_by(400, 100, (x, _) => [lights[x / 100]; 3])
  layers = gainmap.decode(gainmap.encode(picture, 4000))

  shown = layers.render_lifted(5.0, black_level: 0.02)
  for x in [0, 100, 200, 300] {
    Console.print(shown.row(0)[x][0].to_fixed(3))  // 0.000, 0.022, 0.030 and 4.000
  }
}
```

**Pure black stays exactly black.** So does light so dim that it was stored as black, since a file can't tell the two apart. An exposure can save that light.

The black level has to be at least 0 and less than the top. Any other number, NaN included, fails with `:bad_black_level`. `render` itself still can't fail.

It's only a way of viewing, and works on any file, with its gain layer or without. It's in the display's units, so the frame's exposure doesn't scale it.

## How it works
1. **The preview** leaves shadows alone, and squeezes brighter light under white with one curve, which never falls (layers/curve.stet) and gives the most room to the stops that the picture uses most (layers/tone.stet).
2. **The grid** holds the logarithm of the missing gain, by column, row and preview level. A window and the wall beside it have different levels, so they read different nodes (layers/grid.stet). A level that holds a flat surface, or any light up to white, has the same gain at every position, so a window can't put a halo or bands there even in a coarse grid (layers/fit.stet).
3. **Its size** is chosen by fitting up to 63 shapes, and judging each by the error that's left once its spare bytes have gone to patches (layers/plan.stet). From 4000 bytes up, a shape is passed over unless it brings the picture's flat windows back within 1% (layers/windows.stet).
4. **A patch** stores one pixel's own color, in ten bytes, to 0.15%, or to 0.3% at the very top of a float's range. Pixels with equal errors all get one or all go without, so a flat wall is never striped, though some of the allowance may go unspent (layers/patches.stet).
5. **Rendering** looks each gain up in tables that are made once for the display (layers/render.stet).

The gain layer's format is at the top of layers/layer.stet, and NOTES.md has the finer rules.

## Limited displays and fireflies
Renderers leave stray bright pixels, so a picture's brightest are set aside, one for each whole 10,000. The brightest that's left is its *highlight level*, or white if that's more. A display that reaches that level gets the whole gain layer, and one that has half of the stops from white to there gets half of each gain's stops. A pixel that's still too bright is dimmed to fit, and keeps its hue.

The pixels that are set aside share the preview's top levels, nine at most, so they change no other pixel there by more than 10% (layers/strays.stet). They come back at full brightness, and are patched like any others. But **one with no patch comes back less closely than other pixels do.** With 4000 bytes, it can be off by about a ninth of the stops from the highlight level to the peak, on top of the error that any pixel has. With under about 1000, the grid may have too few levels to hold it, and it can then come back as dim as the brightest of the rest.

With an allowance under 100, the brightest pixel stands in for the highlight level when the file is rendered. It does in files from before there were highlight levels too, which render as they always did. A gain layer that holds a highlight level has version 2, which that older code refuses to `decode`.

## What an allowance buys
The demo draws a room whose sun is over 100,000 times as bright as its shadows, at 1280 by 720, and saves it as room.png. Run it with `stet build demo/main.stet -o tmp/demo && tmp/demo`.

    allowance     used        grid  patches  mean error  worst error
          100       94      1x1x16        1       2.04%        33.5%
         1000      996     2x2x128        8       1.18%         9.9%
         4000     3992     2x2x256      218       1.17%         5.9%
        16000    15994     4x4x256     1111       1.16%         3.8%
        64000    63994     4x4x256     5911       1.14%         2.6%

The last 1% is the preview's own rounding to eight bits. The grid that a picture needs doesn't grow with its resolution, but the number of patches does.

On four cores, the same room at 3840 by 2160 takes about 140 ms to encode, 45 ms to decode and 20 ms to render. On one, it takes 435, 45 and 50. An automatic exposure adds about a quarter to the time to encode, and `own_light` about as much to the time to render. A black level adds about half, and needs a byte for each pixel while it works.

## What's proved
These hold for every input, in calls that return. With an exposure, the rules on patches, shadows and order go by the exposed frame. The proofs that follow a picture from the encoder to a display are in rules.stet.
- **The allowance.** `encode`'s file is at most the allowance larger than a PNG of the preview alone. That includes the exposure. It refuses only a bad pixel, a pixel that overflows when it's exposed, an exposure that isn't from -100 to 100, an allowance under 24 (28 with an exposure other than 0), or more than 2^32 pixels.
- **Exposure.** With an exposure other than 0, the preview and every display's picture are what you'd get by encoding the exposed frame with an allowance four bytes smaller. That holds for any allowance up to 2 GiB. The gain layer records that exposure. That exposing multiplies by 2 to its power is only tested.
- **The preview.** Its bytes come first in the file, and don't depend on the allowance. `decode_preview` reads the same pixels whether the gain layer is there, removed or damaged, unless the damage renames it as a chunk of pixels.
- **The patches.** Your file holds the patches that were chosen for your whole allowance, with an exposure or without. No pixel is patched while one with a larger or equal relative error goes without. A pixel only goes without if it's within 0.15%, or there's no room for all of the pixels whose errors are at least as large. Errors are measured at full brightness, before any patch, by a formula that's only tested. It counts a sample above the most that a patch can store as that much, so the largest float can be 0.3% off with no patch.
- **Black.** A black pixel is black in the preview, gets no patch, and is rendered black on every display, with the gain layer or without it. That holds at any exposure and with any black level, and it's black in the frame's own light too.
- **The display.** `render` and `render_lifted` give no value that's NaN, negative or above the display's peak, for any file that `decode` accepts.
- **A black level.** `render_lifted` refuses just the levels that aren't from 0 to under the top. With 0, it gives exactly what `render` does. No black level makes a sample darker, or changes one that's at or above the top. Every sample reaches the black level, unless its pixel is black in the preview and has no patch. The exposure that a file records makes no difference. That the samples follow the formula is only tested.
- **The frame's own light.** There's an answer for just the files that have a gain layer, and its samples are finite and never negative. That rests on 2 to the power of the exposure being finite and above 0, which is checked on every call. That the exposure is undone correctly is only tested.
- **Metering.** A meter refuses just the frames that have a bad sample, and is then left as it was. Its answer is from -100 to 100. That it follows the three steps is only tested.
- **Shadows.** A pixel that's no brighter than an eighth of white gets the same preview, whatever is around it. An automatic exposure does depend on the other pixels, and so can change it.
- **Order.** In one picture's preview, a brighter gray pixel never has a lower level than a dimmer one.
- **Untrusted files.** No file can make `decode`, `decode_preview`, `without_gain_layer`, `render` or `render_lifted` panic, short of running out of memory, and the last two always end. What `decode` accepts has at most `max_pixels` pixels, and a grid with no more columns or rows than the picture.

One step that several of these rules rest on is only tested, which is **reading a file back.** The rules on exposure, patches, black, shadows and order are proved of the two layers that `encode` writes, and the gain layer's bytes are proved to read back exactly. That the preview's compressed pixels do, and that `decode` finds the gain layer in the file, are only tested.

## What's only tested
- On generated pictures, from `encode` to `render`: both layers read back, `without_gain_layer` removes just the gain layer, patches mend their pixels, and the rules above on the allowance, the preview, the patches, black and the display hold, with an exposure or without. Those without include long thin ones, fine grids, and one whose pixels take more than one chunk.
- Every patch changes its pixel and leaves it no further off, anywhere in a float's range.
- Halos. Beside a round window, a flat wall that's no brighter than white comes back as one color, patches and all, at any allowance and on displays from half of white up, with a black level or without.
- Bands. With 16,000 bytes or more, a flat gray surface up to 100 times white has no step of 5% between neighbors on any display, beside a round window that's flat or glows smoothly up to ten million. That's the limit of the promise, though the tests find no step at all in brighter or colored surfaces, or with fewer bytes. A surface has to be exactly one color to count as flat.
- Fireflies. Pixels that are set aside change no other by more than 10% in the preview, on generated pictures. In a 4K frame with 4000 bytes, over 800 of them come back within a ninth of the stops that they span.
- The highlight level is what a full sort of the pixels gives. A display that reaches it shows the full picture, apart from what's dimmed to fit, which keeps its hue.
- A whole exposure gives exactly what scaling the frame by hand does, and an exposure of 0 gives the same file as none. The frame's own light is the full picture with the exposure undone, and no forged layer makes it panic.
- Automatic exposure agrees with a plain version of its three steps, on generated shots from anywhere in a float's range and in either order, and overflows no sample.
- A black level gives what its formula does in doubles, to a millionth or the smallest float, on generated pictures and on old files.
- Three files from before there were highlight levels, one from before there were exposures, and one whose preview a firefly darkened, render bit for bit as they did (golden/).
- Damage to any byte of a file is refused by `decode`. The other two readers refuse it, or give what they would for the undamaged file.
- Rendering agrees with a plain version that has no tables. The PNG reader reads what the writer wrote, and streams from zlib.
- How close a picture comes back, and even that bright light stays bright. A 4K frame is within 1.3% on average (test/full_size.stet), and test/demo_errors.stet limits the demo's mean errors.
- Windows. With 4000 bytes or more, a flat gray window of at least 16 by 16 pixels, brighter than white and up to the largest float, is within 1% at full brightness. The one exception is where a flat surface that differs from it by more than 1% shares its preview level.

`encode` isn't proved free of panics, so some of its indexes and sums are checked at run time. Neither it nor `decode` is proved to end, and no call's time is proved. Measured by hand, a million pixels with the largest grid that `decode` accepts take about 60 ms to decode and render. The tables for that grid take 1 KB for each of its positions, which is at most 64 MB.
