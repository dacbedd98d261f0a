// Files that were already written still open, and render as they always did.

import crc
import gainmap { DisplayPeak, decode, encode, layer_bytes_of, own_light_of }
import ./checks { peak_and_highlight }
import ./scenes { any_scene, two_walls_with_stray }

// These were written before there were highlight levels, and can't be made again.
pub const old_stray: [u8] = embed "../golden/firefly.png"
pub const old_patched: [u8] = embed "../golden/patched.png"
pub const old_dim: [u8] = embed "../golden/dim.png"

// This has a highlight level and patches, and was written before there were exposures.
pub const old_highlight: [u8] = embed "../golden/highlight.png"

// This was written when a stray could take most of the preview's room.
const old_darkened: [u8] = embed "../golden/darkened.png"

// A checksum of every bit that's rendered, on five displays.
fn rendered_checksums(file: [u8]) -> List<u32> {
  layers = decode(file)
  display_peaks: [DisplayPeak; 5] = [0.5, 1.0, 5.0, 50.0, F32.infinity()]
  display_peaks.map(display_peak => {
    var bytes = List<u8>()
    for color in layers.render(display_peak).pixels {
      for light in color { bytes.put_be32(light.bits()) }
    }

    crc.crc32(0, bytes)
  })
}

test "old files render exactly as they did when they were written" {
  expect rendered_checksums(old_stray)
    == [0xb998e053, 0x60b8d5d3, 0x01696bce, 0x55cb92c8, 0xa01f3849]
  expect rendered_checksums(old_patched)
    == [0xf84d6278, 0x315d1ae1, 0xada9531a, 0x66f83a94, 0xdf9d65b9]
  expect rendered_checksums(old_dim) == [0x663e03b9, 0x249101a0, 0x249101a0, 0x249101a0, 0x249101a0]
  expect rendered_checksums(old_highlight)
    == [0x424401ec, 0x75971bb4, 0xc809d434, 0x0461d6a3, 0x830b2d19]
}

test "an old file that a stray darkened stays as it was" {
  shown = decode(old_darkened).render(1.0).row(0)
  expect (shown[1][0], shown[100][0]) == (0.2195262, 0.4072402)
  expect rendered_checksums(old_darkened)
    == [0xd2ef67e9, 0x08ada075, 0xf30143af, 0x2998a866, 0xb980cb99]
}

test "an old file's highlight level is its peak, or white if that's more" {
  expect peak_and_highlight(old_stray) == (1e7, 1e7)
  expect peak_and_highlight(old_dim) == (0.7, 1.0)
  expect decode(old_stray).render(1024.0).row(100)[300][0].is_near(3.2, 0.05)
}

test "an old file's exposure is 0, so its own light is its picture at full brightness" {
  layers = decode(each(old_stray, old_patched, old_dim, old_highlight))
  expect layers.gain_summary()?.exposure == 0.0 and own_light_of(layers) == layers.render()
}

test "with no exposure, the gain layer has a version from before there were exposures" {
  (allowance, version) = each((24, 1), (99, 1), (100, 2), (4000, 2))
  file = encode(any_scene(2, 100, 100, 0.5), allowance)
  expect layer_bytes_of(file).first() == version
}

test "a picture is still written as the same bytes" {
  (allowance, stops, size, checksum) = each(
    (24, F32(0), 487, 0x2c4faff1),
    (100, F32(0), 513, 0x1fe8af14),
    (4000, F32(0), 615, 0x401e8b7c),
    (4000, F32(-2), 619, 0xf7af1ad3),
  )
  file = encode(two_walls_with_stray(), allowance, :stops(stops))
  expect file.size == size and crc.crc32(0, file) == checksum
}
