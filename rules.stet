// Rules from NOTES.md that follow a picture through `split` and then `render`.

part of gainmap

// Pure black comes back black at any exposure: on every display, with the gain layer or without it,
// with any black level, and in the frame's own light.
internal proof fn black_stays_black(
  picture: Picture,
  allowance: Int,
  stops: Stops,
  display_peak: DisplayPeak,
  black_level: F32,
  pixel: Size,
) {
  require pixel < picture.pixels.size, is_black(picture.pixels[pixel])

  claim if split(picture, allowance, stops) returns (preview, gains) {
    is_black(Layers { preview, gains }.render(display_peak).pixels[pixel])
      and is_black(Layers { preview, gains: none }.render(display_peak).pixels[pixel])
  }

  claim if split(picture, allowance, stops) returns (preview, gains) {
    every layers in [Layers { preview, gains }, Layers { preview, gains: none }] {
      if layers.render_lifted(display_peak, black_level) returns shown {
        is_black(shown.pixels[pixel])
      }
    }
  }

  claim if split(picture, allowance, stops) returns (preview, gains) {
    if Layers { preview, gains }.own_light() returns some(own) { is_black(own.pixels[pixel]) }
  }
}

// An exposure gives the layers of the exposed frame with four bytes less, and only adds its stops.
// So the rules on patches below, which are stated with no exposure, hold of an exposed frame too.
internal proof fn exposing_is_scaling(picture: Picture, allowance: Int, stops: Stops) {
  require stops != 0.0

  claim if split(picture, allowance, stops) returns (preview, gains) {
    left = png.chunk_overhead + max_layer_size(allowance) - 4
    (plain_preview, plain_gains) = split(exposing.apply(picture, stops), left, 0.0)
    preview == plain_preview and identical(gains, GainLayer { ..plain_gains, stops })
  }
}

// The exposure that a layer records makes no difference to any display.
internal proof fn displays_ignore_the_exposure(
  preview: Preview,
  gains: GainLayer,
  stops: Stops,
  display_peak: DisplayPeak,
  black_level: F32,
) {
  require gains.fits(preview.width, preview.height)

  claim identical(
    Layers { preview, gains: GainLayer { ..gains, stops } }.render(display_peak),
    Layers { preview, gains }.render(display_peak),
  )

  claim if Layers { preview, gains }.render_lifted(display_peak, black_level) returns shown {
    exposed = Layers { preview, gains: GainLayer { ..gains, stops } }
    identical(exposed.render_lifted(display_peak, black_level), shown)
  }
}

// How far off the decoder would be at a pixel, at full brightness, if there were no patches.
fn error_without_patches(picture: Picture, preview: Preview, gains: GainLayer, pixel: Size) -> F32 {
  proved require picture.has_size_of(preview), gains.fits(preview.width, preview.height)

  claim if is_real_light(picture.pixels[pixel]) { result.bits() <= F32.infinity().bits() }

  // The encoder measures just this.
  claim if patches.measure(picture, gains.peak, preview, gains.grid) returns errors {
    result.bits() == errors[pixel]
  }

  unpatched = Layers { preview, gains: GainLayer { ..gains, patches: [] } }
  patches.relative_error(picture.pixels[pixel], unpatched.render().pixels[pixel])
}

// No pixel is patched while one with a larger relative error goes without, or one with the same.
// So pixels that are alike in both layers can't be told apart by their patches.
pub proof fn worst_pixels_are_patched(
  picture: Picture,
  allowance: Int,
  patched: Size,
  left_out: Size,
) {
  require patched < picture.pixels.size, left_out < picture.pixels.size

  claim if split(picture, allowance, 0.0) returns (preview, gains) {
    if gains.has_patch_for(patched) and not gains.has_patch_for(left_out) {
      if error_without_patches(picture, preview, gains, patched) returns mended {
        if error_without_patches(picture, preview, gains, left_out) returns kept { mended > kept }
      }
    }
  }

  if split(picture, allowance, 0.0) returns (preview, gains) {
    if error_without_patches(picture, preview, gains, patched) returns mended {
      if error_without_patches(picture, preview, gains, left_out) returns kept {
        if patches.measure(picture, gains.peak, preview, gains.grid) returns errors {
          prove mended.bits() == errors[patched] and kept.bits() == errors[left_out]
        }

        prove if gains.has_patch_for(patched) and not gains.has_patch_for(left_out) {
          mended.bits() > kept.bits()
        }

        // The encoder ranks errors by their bits, which are in the same order as the floats.
        bits_keep_order(mended, kept)
      }
    }
  }
}

proof fn bits_keep_order(a: F32, b: F32) {
  claim if b.bits() < a.bits() <= F32.infinity().bits() { b < a }
}

// A pixel only goes without a patch if it's already within 0.15%, or there's no room for all of the
// pixels whose errors are at least as large.
pub proof fn spare_bytes_go_to_patches(picture: Picture, allowance: Int, left_out: Size) {
  require left_out < picture.pixels.size

  claim if split(picture, allowance, 0.0) returns (preview, gains) {
    if patches.measure(picture, gains.peak, preview, gains.grid) returns errors {
      wanted = patches.count_reaching(errors, errors[left_out])
      gains.has_patch_for(left_out)
        or error_without_patches(picture, preview, gains, left_out) < 0.0015
        or gains.byte_size() + 10 * (wanted - gains.patches.size) > max_layer_size(allowance)
    }
  }
}
