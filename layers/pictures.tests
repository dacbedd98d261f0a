import ./light

// All light from white up has the top level in this, so a test decides what its gains depend on.
pub fn clipped_preview(picture: Picture) -> Preview {
  bytes = picture.pixels.flat_map(color => color.map(light.to_level))
  Preview { width: picture.width, height: picture.height, bytes }
}
