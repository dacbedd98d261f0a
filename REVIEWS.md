# Reviews

## 2027-01-07, at ae83691
**No bug found.**

### What I tried
All of it went through a caller outside the project, which added the package as README.md says.
- 2,500 generated scenes, flat, glowing, noisy and colored, at nine allowances from 24 to five million. None panicked, and with the largest every pixel was within 0.15%.
- 400 frames from all over a float's range, against plain versions of automatic exposure, the highlight level and the black level's formula. All agreed. So did README.md's three examples.
- 250 files read by zlib, then rewritten with every filter and strategy, split or empty chunks of pixels, the gain layer moved, and a second file inside or after them. All rendered the same.
- One file that was cut short, lost a byte, gained one or had 16 zeroed, at every position. No reader panicked or gave a wrong preview, and `decode` refused it.
- 60 pictures written by each of four earlier commits, on six displays. All render bit for bit as they did, and with no exposure the bytes are the same as before there were exposures.
- 8K frames, and 1 by 8 million and the reverse, that were flat, rising or nearly black, with allowances up to 2^40. The slowest took 5 seconds to encode. A forged megabyte of empty blocks took 1.7 to decode.

### For the owner to decide
Each of these follows README.md and NOTES.md, but could hurt a user. The likeliest to be noticed is first. Frames are gray and 200 by 100, and the allowance is 4000, unless they say otherwise.
1. **One firefly can more than halve the picture on an ordinary display.** The left half is 0.5 and the right 1.05. A display of 1 shows 0.47 and 1. With one pixel of 10,000 it shows 0.22 and 0.41, though a display of 1.05 shows 0.5 and 1.05. README.md warns only of a display that's "well short" of the highlight level, and this one is 5% short. Should a display that's just short get nearly the whole picture?
2. **Automatic exposure can lose a whole room, with no warning.** With 60 columns of 0.01 beside a window of 5000, it's -9, and the room is pure black, in its own light too. So is a wall of 0.02 in 18 columns, beside 900. With no exposure, neither rounds to black. Should `encode` or the summary say how many lit pixels were stored as black?
3. **A nearly black background sets the automatic exposure.** An object from 0.05 to 0.95 fills 80 columns. On pure black the exposure is -2. On a residue of 0.00000001 it's 24, and a display of 1 shows the background as 0.16 and the object from 0.6 to 1. Should light that far under the rest count as lit?
4. **A dim, flat wall can keep every other pixel from a patch.** The left half is 0.0001, the right is noise from 1 to 10,000, and the allowance is 100,000. The wall is one tie that doesn't fit, so there are no patches, 90,000 bytes go unspent, and the noise is up to 8.3% off. Beside pure black it's 0.3%. Should patches go on past a tie that doesn't fit? Rule 3 would have to change.
5. **A black level leaves the dimmest lit pixels black, and which ones depends on the allowance.** A frame of 100 by 10 has 25 columns each of 0, 0.0001, 0.0002 and 0.5. On a display of 5 with a black level of 0.02, the 0.0001 is 0.0201 with 4000 bytes, and 0 with 1000. The ticket's formula gives about 0.02 for both. This goes with the open question in NOTES.md.
6. **A bright sky that isn't exactly flat can still be shaded by a window.** In 5,000 frames of 320 by 200, a sky that changes only from row to row varied along a row by up to 5.3% with 4000 bytes, and 3.9% with 16,000. The largest step between neighbors in a row was 3.8%. Should rule 6 cover such a sky?
7. **A display's peak of 0 panics in the caller,** where a bad black level fails with an error. Only NOTES.md says that it has to be above 0. That matters if the peak comes from a monitor or a setting.

### What's called proved
The claims about patches are about `split`. With an exposure of 0, which is the default, no claim says that `encode` writes what `split` gives for the caller's allowance. In a scratch copy, I made `expose_and_split` pass on only 24 bytes in that case, and its claims, `encode`'s and the rules on patches were all still proved. The committed code does pass on the whole allowance, and README.md now says that this step is only tested.
