// The rules in NOTES.md are tried on whole files in tests/, with a file for each subject. This has
// what needs the package's private names, and lends it to those tests.

import ./tests/scenes { any_picture }

// Unwraps what any file from `encode` has.
fn written<T>(take value: T?) -> T { value else panic("encode always writes a gain layer") }

pub fn gains_of(layers: Layers) -> GainLayer { written(layers.gains) }
pub fn summary_of(layers: Layers) -> GainSummary { written(layers.gain_summary()) }
pub fn own_light_of(layers: Layers) -> Picture { written(layers.own_light()) }

pub fn patched_pixels(layers: Layers) -> List<Int> {
  layers.gains?.patches.map(patch => Int(patch.pixel)) else []
}

pub fn without_patches(layers: Layers) -> Layers {
  Layers { ..layers, gains: GainLayer { ..gains_of(layers), patches: [] } }
}

// Returns the contents of a file's gain layer.
pub fn layer_bytes_of(file: [u8]) -> [u8] fails png.PngError {
  written(png.find_chunk(file, chunk_name))
}

// Its checksums are right, whatever its gain layer holds.
pub fn forged_file(preview: Preview, layer_bytes: [u8]) -> List<u8> {
  var file = png.begin(preview)
  png.put_chunk(edit file, chunk_name, layer_bytes)
  png.finish(edit file)
  file
}

// The proofs in rules.stet take this for granted.
pub fn expect_layers_read_back(picture: Picture, layers: Layers, allowance: Int, stops: Stops = 0.0)
    fails EncodeError {
  (preview, gains) = split(picture, allowance, stops)
  expect layers.preview == preview and layers.gains == gains
}

test "a file holds the layers that the picture was split into" (seed: u32, extra: u8) {
  picture = any_picture(seed)
  allowance = min_allowance + 8 * Int(extra)
  expect_layers_read_back(picture, decode(encode(picture, allowance)), allowance)
}
