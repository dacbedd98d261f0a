# Notes

## Open questions
There are none.

## Rules that must always hold
README.md explains the terms. With an exposure, the picture in these rules is the exposed frame.

1. My preview has the same pixels whether the gain layer is there, removed or damaged, and whatever allowance I chose. The one exception is damage that turns all four letters of the layer's name into IDAT, when the preview is refused.
2. The gain layer never adds more bytes to my file than I allowed. That counts its exposure, and its chunk's 12 bytes of framing.
3. No pixel is patched while one with a larger relative error goes without. Pixels whose errors are exactly equal are patched all together or not at all.
4. Pure black comes back exactly black at any exposure, on every display, with any black level and in the frame's own light.
5. No pixel comes back brighter than my display can show, and the frame's own light is finite, for any file that's accepted.
6. A bright window puts no halo on the wall beside it, on any display. A flat wall that's no brighter than white comes back as one color, patches and all, at any allowance. With 16,000 bytes or more, a flat gray surface up to 100 times white has no step of 5% between neighbors, beside a round window that's flat or glows smoothly up to ten million.
7. A damaged file is refused, and never crashes my program. Nor does rendering a file that was accepted.
8. Files that I've already written still open, and render as they always did.
9. With a whole exposure other than 0, my preview and my picture on every display are exactly what I'd get by scaling the frame myself and allowing four bytes less. An exposure of 0 costs nothing.
10. A black level never makes a sample darker or lifts it over the top, and leaves those at or above the top exactly as they were. A black level of 0 changes nothing.
11. A brighter gray is never darker in my preview than a dimmer one.
12. Strays, which are the pixels above the highlight level, never change the rest of my preview by more than 10%. That's against the same picture at the same exposure, with them dimmed to the highlight level, and is measured as a relative error is.

## Other rules
### Encoding
- A relative error is the largest difference in any channel, divided by the original pixel's brightest channel. A pixel that's dimmer than the preview's first level (1/3295 of white) is measured against that level instead. A sample above the most that a patch can store, which is 0.27% under the largest float, counts as that much.
- `encode` refuses a bad exposure first, and then a small allowance, a large picture, a bad sample and an overflow, in that order. With an automatic exposure, a bad sample comes first of all. A sample is bad whatever exposing would make of it, and a refusal names the first such pixel, row by row.
- -0 counts as 0, whether it's a sample, an exposure or a black level.
- The exposure and the highlight level are stored exactly. A sample that exposing takes under the smallest float becomes black.
- An allowance above 2 GiB, which is a chunk's limit, counts as 2 GiB. An exposure's four bytes are then taken off, and the other rules on allowances go by what's left.
- An allowance of a few dozen bytes can't hold enough levels to keep a wall or a flat sky apart from a window, and gives large errors in both. The encoder still writes the best layer that it finds.
- A picture that fits under white gets its plain sRGB as its preview.
- A surface that's brighter than white counts as flat where pixels of exactly one color fill a square of two by two, or two places along the frame's edge. Its level then gets one gain everywhere, even in a smooth gradient that shares that level.
- With 4000 bytes or more, a window decides the gain of its preview level, even where that takes a sky at the same level further off. Windows that share a level and are within 2% of each other get the gain that's midway between them.
- At any allowance, strays get one of the preview's top levels for each 1/64 of a stop that the peak is above the highlight level, up to their nine. Where a grid is too coarse to keep those levels apart from the rest, it's fitted to the rest.

### Reading and rendering
- Only eight-bit RGB PNGs without interlacing are read. Colors have sRGB's primaries, and a file is read as sRGB even if it names another gamma or profile.
- Another program may recompress the file or move the gain layer, though PNG's rules tell one that rewrites the pixels to drop that chunk. If the layer is moved ahead of the pixels, damage to its chunk's length spoils the preview too.
- A gain layer is refused as malformed if its exposure isn't from -100 to 100, or its grid has more columns or rows than its picture.
- Where the brightest pixel stands in for the highlight level, it counts as white if it's dimmer.
- A display that's no brighter than white gets just the preview, unless it reaches the highlight level. One that's dimmer than white gets the preview scaled down.
