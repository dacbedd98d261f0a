// Stores a high-dynamic-range picture as an ordinary PNG preview, with one extra chunk that says
// how much to brighten each part of it. That chunk is the gain layer.

pub module

part rules

import parallel
import system
import ./layers/exposure as exposing { Stops }
import ./layers/highlight { HighlightLevel, Highlights }
import ./layers/layer { GainLayer }
import ./layers/metering { Histogram }
import ./layers/pictures {
  first_unreal_pixel, is_black, is_not_negative, is_real_light, is_within, level_at,
}
import ./layers/patches
import ./layers/plan
import ./layers/render
import ./layers/shadows { Lift }
import ./layers/tone
import ./layers/windows as windowing
import ./png/png

pub type Side = pictures.Side

pub type Rgb = pictures.Rgb
pub type Picture = pictures.Picture
pub type Preview = pictures.Preview
pub type DisplayPeak = render.DisplayPeak
pub type PngError = png.PngError
pub type LayerError = layer.LayerError

// By PNG's rules for capitals, a viewer skips this chunk, and an editor that changes the pixels
// drops it.
const chunk_name = "gaIN"

// The size of the smallest gain layer, and of the smallest with an exposure other than 0.
pub const min_allowance: Int = png.chunk_overhead + plan.min_budget
pub const min_exposed_allowance: Int = min_allowance + layer.exposure_size

// With a smaller allowance, the grid needs the highlight level's bytes more.
const min_highlight_allowance = 100

// From this allowance up, a grid has to bring the picture's windows back within 1%.
const min_window_allowance = 4000

// That leaves at least this much for the grid and the patches, whatever else the layer holds.
const min_window_budget =
  min_window_allowance - png.chunk_overhead - layer.highlight_level_size - layer.exposure_size

// A patch names its pixel in 32 bits.
const max_encoded_pixels = 1 << 32

// Each sample is multiplied by 2 to the power of the stops, which can be from -100 to 100. An
// automatic exposure is what a Meter gives for the one frame.
pub type Exposure = automatic | stops(F32)

pub type EncodeError =
  | allowance_too_small
  | allowance_too_small_for_exposure
  | bad_exposure
  | picture_too_large
  | bad_pixel(x: Int, y: Int)
  | pixel_would_overflow(x: Int, y: Int)

pub EncodeError is Shown {
  fn text(self) -> Text {
    match self {
      :allowance_too_small => "a gain layer needs an allowance of at least {min_allowance} bytes"
      :allowance_too_small_for_exposure =>
        "an exposure other than 0 needs an allowance of at least {min_exposed_allowance} bytes"
      :bad_exposure => "an exposure has to be a number of stops from -100 to 100"
      :picture_too_large => "a picture can't have more than {max_encoded_pixels} pixels"
      :bad_pixel(x, y) => "the pixel at ({x}, {y}) is negative, infinite or not a number"
      :pixel_would_overflow(x, y) => "the pixel at ({x}, {y}) would overflow at this exposure"
    }
  }
}

// Returns a PNG file. Its gain layer, framing and all, takes at most `allowance` bytes.
pub fn encode(picture: Picture, allowance: Int, exposure: Exposure = :stops(0.0)) -> List<u8>
    fails EncodeError {
  claim succeeds
    == (stops_for(picture, exposure) returns stops and can_be_stored(picture, allowance, stops))

  // The file holds just what `split` returns for the whole allowance, so the claims about that are
  // about the file.
  claim if succeeds {
    (shown, added) = split(picture, allowance, stops_for(picture, exposure))
    start = png.begin(shown)
    result == start + png.chunk_bytes(chunk_name, added.to_bytes()) + png.chunk_bytes("IEND", [])
  }

  // It starts with the preview's bytes, and no more pixels follow. It's at most the allowance
  // larger than those and the chunk that ends every PNG.
  claim if succeeds {
    start = png.begin(split(picture, allowance, stops_for(picture, exposure)).0)
    png.has_just_pixels_of(result, start)
      and result.size <= start.size + allowance + png.chunk_overhead
  }

  (preview, gains) = split(picture, allowance, stops_for(picture, exposure))
  var file = png.begin(preview)
  spec pixels_end = file.size
  png.put_chunk(edit file, chunk_name, gains.to_bytes())
  png.finish(edit file)

  // The gain layer can't be taken for more pixels.
  prove file[pixels_end..][4..8] == chunk_name.bytes
  file
}

fn stops_for(picture: Picture, exposure: Exposure) -> Stops fails EncodeError {
  claim if exposure is :stops(given) {
    if -100.0 <= given <= 100.0 { succeeds and result == given } else { fails }
  }

  claim if exposure is :automatic {
    succeeds == every color in picture.pixels { is_real_light(color) }
  }

  match exposure {
    :automatic => {
      var meter = Meter()
      meter.add(picture)
      meter.exposure()
    }
    :stops(stops) => Stops.of(stops) else fail :bad_exposure
  }
}

spec fn can_be_stored(picture: Picture, allowance: Int, stops: Stops) -> Bool {
  allowance >= (if stops == 0.0 { 24 } else { 28 })
    and picture.pixels.size <= 1 << 32
    and (every color in picture.pixels { is_real_light(color) })
    and (stops == 0.0
      or every color in exposing.apply(picture, stops).pixels { is_real_light(color) })
}

// The most that a chunk can hold, if it has to fit in the allowance.
spec fn max_layer_size(allowance: Int) -> Int {
  min(allowance - png.chunk_overhead, png.max_chunk_size)
}

// Returns the two layers that `encode` writes.
fn split(picture: Picture, allowance: Int, stops: Stops) -> (Preview, GainLayer) fails EncodeError {
  claim succeeds == can_be_stored(picture, allowance, stops)
  claim if succeeds {
    picture.has_size_of(result.0) and result.1.fits(picture.width, picture.height)
  }

  // The allowance has no say in the preview, and the patches are chosen for all that's left of it.
  claim if succeeds {
    (preview, gains) = result
    frame = if stops == 0.0 { picture } else { exposing.apply(picture, stops) }
    preview == tone.make_preview(frame, highlight.find(frame))
      and patches.are_worst_first(
        gains.patches.map(patch => patch.pixel),
        patches.measure(frame, gains.peak, preview, gains.grid),
        gains.patches.size + (max_layer_size(allowance) - gains.byte_size()) / 10,
      )
  }

  claim if succeeds { result.1.exposure() == stops }
  claim if succeeds { result.1.byte_size() <= max_layer_size(allowance) }
  claim if succeeds {
    every pixel, color in picture.pixels {
      if is_black(color) {
        result.0.is_black_at(pixel) and not result.1.has_patch_for(pixel)
      }
    }
  }

  if stops != 0.0 and allowance < min_exposed_allowance { fail :allowance_too_small_for_exposure }
  if allowance < min_allowance { fail :allowance_too_small }
  if picture.pixels.size > max_encoded_pixels { fail :picture_too_large }
  check_pixels(picture)
  if stops == 0.0 { return make_layers(picture, allowance, none) }

  // Exposing can only spoil real light by taking it to infinity.
  exposed = exposing.apply(picture, stops)
  if first_unreal_pixel(exposed) is some((x, y)) { fail :pixel_would_overflow(x, y) }
  make_layers(exposed, allowance, stops)
}

// The frame is stored as it is, and `stops` only records how it was exposed.
fn make_layers(frame: Picture, allowance: Int, stops: Stops?) -> (Preview, GainLayer) {
  highlights = highlight.find(frame)
  preview = tone.make_preview(frame, highlights)

  // The exposure is paid for first, and then the highlight level.
  stored_highlight_level =
    highlight_level_to_store(highlights, allowance - layer.optional_size(none, stops))
  room = min(allowance - png.chunk_overhead, png.max_chunk_size)
  budget = room - layer.optional_size(stored_highlight_level, stops)

  windows = if budget >= min_window_budget { windowing.find(frame, preview) } else { List() }
  (grid, chosen) = plan.spend(budget, frame, preview, highlights, windows)
  gains = GainLayer { peak: highlights.peak, stored_highlight_level, stops, grid, patches: chosen }
  (preview, gains)
}

// Returns none if the peak can stand in for the highlight level.
fn highlight_level_to_store(highlights: Highlights, allowance: Int) -> HighlightLevel? {
  if allowance < min_highlight_allowance { return none }
  if highlights.highlight_level < highlights.peak { highlights.highlight_level } else { none }
}

fn check_pixels(picture: Picture) fails EncodeError {
  claim succeeds == every color in picture.pixels { is_real_light(color) }

  if first_unreal_pixel(picture) is some((x, y)) { fail :bad_pixel(x, y) }
}

// Finds one exposure for all of a shot's frames, so that it doesn't flicker. It keeps the same
// memory however many it's given.
pub type Meter { histogram: Histogram }

pub fn Meter.new() -> Meter { Meter { histogram: Histogram() } }

// Counts a frame's pixels. A frame with a bad one is refused, as it is by `encode`.
pub fn Meter.add(edit self, picture: Picture) fails EncodeError {
  claim succeeds == every color in picture.pixels { is_real_light(color) }
  claim if fails { identical(self, old self) }

  check_pixels(picture)
  @histogram.add(picture)
}

// Returns the automatic exposure of all of the pixels so far, which is a whole number of stops.
pub fn Meter.exposure(self) -> F32 {
  claim -100.0 <= result <= 100.0

  F32(@histogram.exposure())
}

// Returns the eight-bit preview. It doesn't read the gain layer, which may be missing or damaged.
// A file can be a thousand times smaller than its pixels, so limit them if it isn't trusted.
pub fn decode_preview(file: [u8], max_pixels: Size = system.default_decode_limit) -> Preview
    fails PngError {
  claim if succeeds { result.width * result.height <= max_pixels }

  png.read_pixels(file, max_pixels)
}

// Returns the file with only its preview. It refuses damage, except inside the gain layer.
pub fn without_gain_layer(file: [u8]) -> List<u8> fails PngError {
  png.without_chunk(file, chunk_name)
}

// A file that's been decoded, and can be rendered for any number of displays.
pub type Layers { pub readonly preview: Preview, gains: GainLayer? }
  claim if @gains is some(gains) { gains.fits(@preview.width, @preview.height) }

spec fn Layers.stores_black_at(self, pixel: Int) -> Bool {
  require 0 <= pixel < @preview.width * @preview.height

  @preview.is_black_at(pixel) and if @gains is some(gains) { not gains.has_patch_for(pixel) }
}

// Reads both layers. A file needn't have a gain layer, but a damaged one is refused.
pub fn decode(file: [u8], max_pixels: Size = system.default_decode_limit) -> Layers
    fails PngError | LayerError {
  claim never panics
  claim if succeeds { result.preview.width * result.preview.height <= max_pixels }

  preview = decode_preview(file, max_pixels)
  bytes = png.find_chunk(file, chunk_name) else return Layers { preview, gains: none }
  gains = layer.parse(bytes, preview.width, preview.height)
  Layers { preview, gains }
}

// Returns linear light for a display that reaches `display_peak` times white. By default that's
// the picture at its full brightness.
pub fn Layers.render(self, display_peak: DisplayPeak = F32.infinity()) -> Picture {
  claim never panics
  claim terminates
  claim result.width == @preview.width and result.height == @preview.height
  claim every color in result.pixels { is_within(color, display_peak) }
  claim every color in result.pixels { is_not_negative(color) }
  claim every pixel, color in result.pixels {
    if @stores_black_at(pixel) { is_black(color) }
  }

  gains = @gains else return render.without_gains(@preview, display_peak)
  render.with_gains(@preview, gains, display_peak)
}

pub type RenderError = bad_black_level

pub RenderError is Shown {
  fn text(self) -> Text {
    "a black level has to be at least 0, and less than both white and the display's peak"
  }
}

// Returns what `render` does, with its shadows lifted for a display that goes no darker than
// `black_level` times white. Pure black stays black. This is a call of its own so that `render`
// can't fail, which callers that list their failures rely on.
pub fn Layers.render_lifted(
  self,
  display_peak: DisplayPeak = F32.infinity(),
  black_level: F32 = 0.0,
) -> Picture fails RenderError {
  claim never panics
  claim terminates
  claim succeeds == (0.0 <= black_level < 1.0 and black_level < display_peak)
  claim if succeeds { result.has_size_of(@preview) }
  claim if succeeds {
    every color in result.pixels { is_within(color, display_peak) and is_not_negative(color) }
  }

  claim if succeeds {
    every pixel, color in result.pixels {
      if @stores_black_at(pixel) { is_black(color) }
    }
  }

  claim if succeeds and black_level == 0.0 { identical(result, @render(display_peak)) }

  // No sample gets darker, and one at or above the top stays exactly as it is.
  claim if succeeds {
    every pixel, color in @render(display_peak).pixels {
      every channel, sample in color {
        shown = result.pixels[pixel][channel]
        shown >= sample and if sample >= min(display_peak, 1.0) { identical(shown, sample) }
      }
    }
  }

  // Nothing but black is left where the display can't show it.
  claim if succeeds {
    every pixel, color in result.pixels {
      @stores_black_at(pixel) or every sample in color { sample >= black_level }
    }
  }

  lift = Lift.for_display(display_peak, black_level) else fail :bad_black_level
  picture = @render(display_peak)
  if black_level == 0.0 { return picture }
  lift.apply(picture, @black_pixels())
}

// Says which pixels are stored as pure black. A dim display can show others as black too.
fn Layers.black_pixels(self) -> List<Bool> {
  claim result.size == @preview.width * @preview.height
  claim every pixel, is_marked in result { is_marked == @stores_black_at(pixel) }

  // A pixel's level is its brightest channel's, so only black has level 0.
  var is_stored_black = parallel.filled_by(@preview.width * @preview.height, pixel => {
    level_at(@preview.bytes, pixel) == 0
  })

  if @gains is some(gains) {
    for patch in gains.patches { is_stored_black[patch.pixel] = false }
  }

  is_stored_black
}

// Returns the frame in its own units, which is the picture at full brightness with the exposure
// undone. A file with no gain layer doesn't know its exposure, and gives none.
pub fn Layers.own_light(self) -> Picture? {
  claim (result is none) == (@gains is none)
  claim if result is some(own) { own.has_size_of(@preview) }
  claim if result is some(own) {
    every color in own.pixels { is_real_light(color) }
  }

  claim if result is some(own) {
    every pixel, color in own.pixels {
      if @stores_black_at(pixel) { is_black(color) }
    }
  }

  gains = try @gains
  exposing.undo(@render(), gains.exposure())
}

// `size` is the bytes that the layer adds to its file, and `peak` is the picture's brightest light.
// A display that reaches `highlight_level` gets the whole layer. Both are of the picture as it was
// stored, which is after `exposure` stops.
pub data GainSummary {
  size: Size,
  exposure: F32,
  peak: F32,
  highlight_level: F32,
  columns: Size,
  rows: Size,
  levels: Size,
  patches: Size,
}

// Says how the allowance was spent, or returns none if the file has no gain layer.
pub fn Layers.gain_summary(self) -> GainSummary? {
  gains = try @gains
  GainSummary {
    size: png.chunk_overhead + gains.byte_size(),
    exposure: gains.exposure(),
    peak: gains.peak,
    highlight_level: gains.highlight_level(),
    columns: gains.grid.shape.columns,
    rows: gains.grid.shape.rows,
    levels: gains.grid.shape.planes,
    patches: gains.patches.size,
  }
}
