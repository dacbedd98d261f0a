# Reviews

## 2027-01-07, at ae83691
**No bug found.**

### What I tried
All of it went through a caller outside the project, which added the package as README.md says.
- 2,500 generated scenes, flat, glowing, noisy and colored, at nine allowances from 24 to five million. None panicked, and with the largest every pixel was within 0.15%.
- 400 frames from all over a float's range, against plain versions of automatic exposure, the highlight level and the black level's formula. All agreed. So did README.md's three examples.
- 250 files read by zlib, then rewritten with every filter and strategy, split or empty chunks of pixels, the gain layer moved, and a second file inside or after them. All rendered the same.
- One file that was cut short, lost a byte, gained one or had 16 zeroed, at every position. No reader panicked or gave a wrong preview, and `decode` refused it.
- 60 pictures written by each of four earlier commits, on six displays. All render bit for bit as they did, and with no exposure the bytes are the same as before there were exposures.
- 8K frames, and 1 by 8 million and the reverse, that were flat, rising or nearly black, with allowances up to 2^40. The slowest took 5 seconds to encode. A forged megabyte of empty blocks took 1.7 to decode.

### For the owner to decide
Each of these follows README.md and NOTES.md, but could hurt a user. The likeliest to be noticed is first. Frames are gray and 200 by 100, and the allowance is 4000, unless they say otherwise.
1. **One firefly can more than halve the picture on an ordinary display.** The left half is 0.5 and the right 1.05. A display of 1 shows 0.47 and 1. With one pixel of 10,000 it shows 0.22 and 0.41, though a display of 1.05 shows 0.5 and 1.05. README.md warns only of a display that's "well short" of the highlight level, and this one is 5% short. Should a display that's just short get nearly the whole picture?
2. **Automatic exposure can lose a whole room, with no warning.** With 60 columns of 0.01 beside a window of 5000, it's -9, and the room is pure black, in its own light too. So is a wall of 0.02 in 18 columns, beside 900. With no exposure, neither rounds to black. Should `encode` or the summary say how many lit pixels were stored as black?
3. **A nearly black background sets the automatic exposure.** An object from 0.05 to 0.95 fills 80 columns. On pure black the exposure is -2. On a residue of 0.00000001 it's 24, and a display of 1 shows the background as 0.16 and the object from 0.6 to 1. Should light that far under the rest count as lit?
4. **A dim, flat wall can keep every other pixel from a patch.** The left half is 0.0001, the right is noise from 1 to 10,000, and the allowance is 100,000. The wall is one tie that doesn't fit, so there are no patches, 90,000 bytes go unspent, and the noise is up to 8.3% off. Beside pure black it's 0.3%. Should patches go on past a tie that doesn't fit? Rule 3 would have to change.
5. **A black level leaves the dimmest lit pixels black, and which ones depends on the allowance.** A frame of 100 by 10 has 25 columns each of 0, 0.0001, 0.0002 and 0.5. On a display of 5 with a black level of 0.02, the 0.0001 is 0.0201 with 4000 bytes, and 0 with 1000. The ticket's formula gives about 0.02 for both. This goes with the open question in NOTES.md.
6. **A bright sky that isn't exactly flat can still be shaded by a window.** In 5,000 frames of 320 by 200, a sky that changes only from row to row varied along a row by up to 5.3% with 4000 bytes, and 3.9% with 16,000. The largest step between neighbors in a row was 3.8%. Should rule 6 cover such a sky?
7. **A display's peak of 0 panics in the caller,** where a bad black level fails with an error. Only NOTES.md says that it has to be above 0. That matters if the peak comes from a monitor or a setting.

### What's called proved
The claims about patches are about `split`. With an exposure of 0, which is the default, no claim says that `encode` writes what `split` gives for the caller's allowance. In a scratch copy, I made `expose_and_split` pass on only 24 bytes in that case, and its claims, `encode`'s and the rules on patches were all still proved. The committed code does pass on the whole allowance, and README.md now says that this step is only tested.

## 2027-01-07, at 74c54f9
**Two bugs, both in how close a picture comes back.** The second is very small. Pictures here are gray unless they say otherwise.

### Bugs
**1. Flat windows come back up to 6% off, and the brighter of two can come back darker.**
```stet
picture = Picture.filled_by(640, 360, (x, y) => {
  if x + y == 0 { return [1e7; 3] }
  if x >= 320 { return [(F32(y) / 24.0).exp2(); 3] }
  if 50 <= y < 90 and 100 <= x < 140 { return [1000.0; 3] }
  if 50 <= y < 90 and 200 <= x < 240 { return [1010.0; 3] }
  [0.05; 3]
})
```
- **Right:** at full brightness, the pixels at (120, 70) and (220, 70) are within 1% of 1000 and 1010. README.md says, with no condition, that "a flat window of any brightness, up to the largest float, is within 1%".
- **Seen:** with an allowance of 4000 they're **1042 and 949**, and 1,544 bytes go unspent. With 16,000 they're 1017 and 983, and with 64,000 they're 1017 and 1010. The preview has them the wrong way round too, at levels 195 and 194.
- It needs neither the firefly nor a second window. In the demo's room at 1280 by 720, set the 40 by 40 pixels from (100, 50) to 115.4. They come back as 113.27, which is 1.8% off, with 4000, 16,000 or 64,000 bytes.

**2. A patch of the largest float is 0.27% off, and mends nothing.** The frame is 200 by 100. Its left half is 0.5, and its right half is `F32.max_value()`, as a caller gets by clamping infinities. The allowance is 200,000.
- **Right:** the right half is within 0.15%. README.md says that a patch stores a pixel's color to 0.15%, and NOTES.md that spare bytes go to patches until every error is under that.
- **Seen:** it's 3.3936226e38, which is 0.27% off. The layer takes 100,036 bytes for 10,000 patches, and gives the same value there as the 36 bytes that an allowance of 4000 gets. Only samples within about 0.12% of the largest float are affected.

### What else I tried
All of it went through a caller outside the project.
- 3,000 scenes of overlapping shapes, encoded in parallel at nine allowances from 100 to 200,000, to see whether more bytes can make a picture much worse. In one, the worst pixel above 0.02 went from 11% off with 4000 bytes to 44% with 8000. No other stood out.
- 1,500 scenes on nine displays between white and the highlight level, against the rule for a share of the stops. All agreed to 2%, patches and dimming included.
- All 16.7 million eight-bit colors, as linear light. The preview and the picture both came back exactly.
- Every whole exposure from -100 to 100 against scaling by hand, and displays within four floats of white. All were right.
- A frame of 221 million pixels with the largest Int as its allowance. The layer stopped at 2 GiB, and the file read back. That took a minute and 7.6 GB.
- The demo's table matches README.md, and its file is the same on one, three or four cores and in a development build. Encoding the room's own output 20 times over left the mean error as it was, and took the worst from 6.5% to 12%.

### For the owner to decide
These are in addition to the seven above.
1. **A metered shot can still flicker.** Take the demo's room twice, once with a single pixel of ten million, and encode both at the meter's exposure with 4000 bytes. On a display of 5, over a fifth of the pixels differ by more than 10%, and some by 20%. README.md warns that a firefly can darken the preview, but offers the meter as the cure for flicker. Should a shot's frames be able to share one curve?
2. **A sky that has been through half floats gets bands,** since its equal neighbors count as a flat surface. Half of a 1920 by 1080 frame is a sky that rises smoothly from 24 to 56, and the rest is 0.05. With 4000 or 64,000 bytes, the largest step between neighbors is 0.5%. Round the sky to half floats, as most EXR files do, and it's 2.9%, or 5.3% with one pixel of ten million. Should such a sky count as flat?
3. **A grainy wall that's brighter than white can get a halo with 100 bytes.** In 27 of 1,000 frames of 320 by 200, with up to 3% of grain beside a round window, the wall's shading varied by over 5%, and at worst by 19%. With 300 to 16,000 bytes the worst was 5.3%. NOTES.md warns only of "a few dozen bytes". Should rule 6's first sentence cover such a wall?
4. **Another picture's gain layer is accepted, even one from a picture of another size.** A frame of 400 by 250 holds 0.05 and 0.9. Given the layer of a 200 by 100 frame of 0.05 and 4, its 0.9 renders as 2.95, with no error. A tool that copies chunks between files could do that. Should the layer hold a checksum of its preview?
