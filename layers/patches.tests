import ./grid { Shape }
import ./pictures { clipped_preview }

// Patches a row of grays, whose preview is clipped at white and whose grid does nothing.
fn patched_pixels(lights: List<F32>, count: Size) -> List<u32> {
  picture = Picture.filled_by(lights.size, 1, (x, _) => [lights[x]; 3])
  gains = grid.quantize(Shape { columns: 1, rows: 1, planes: 1 }, [light.log_of_one])
  choose(picture, 1000.0, clipped_preview(picture), gains, count).map(patch => patch.pixel)
}

test "it's the relative error that counts, and not the absolute one" {
  // The second is off by only 0.0001, but that's a quarter of it.
  lights: List<F32> = [1.1, 0.0004, 1000.0, 2.0]
  expect patched_pixels(lights, 4) == [2, 3, 1, 0]
  expect patched_pixels(lights, 2) == [2, 3]
  expect patched_pixels(lights, 0) == []
}

test "black and exact pixels get no patch, even with room to spare" {
  expect patched_pixels([0.0, 1.0, 5.0, -0.0], 99) == [2]
}

test "an invisible speck doesn't take a highlight's patch" {
  expect patched_pixels([0.00001, 500.0], 1) == [1]
}

test "a tie that doesn't fit gets no patches, and nor does any smaller error" {
  lights: List<F32> = [2.0, 3.0, 2.0, 3.0, 2.0, 1.5]
  expect patched_pixels(lights, 1) == []
  expect patched_pixels(lights, each(2, 3, 4)) == [1, 3]
  expect patched_pixels(lights, 5) == [1, 3, 0, 2, 4]
  expect patched_pixels(lights, 6) == [1, 3, 0, 2, 4, 5]
}

test "the error is of the channel that's furthest off" {
  expect relative_error([8.0, 1.0, 0.0], [8.0, 3.0, 1.0]) == 0.25
}

test "the shortlist gives what a full sort would" (numbers: List<u32>, count: u8) {
  // Small numbers would all share a bucket, so they're spread out as well.
  errors = numbers + numbers.map(number => number.rotate_left(18))
  expected = errors
    .sorted_indexes((a, b) => a > b)
    .filter(pixel => errors.count(error => error >= errors[pixel]) <= count)
  expect worst_first(errors, 0, count).map(pixel => Int(pixel)) == expected
}
