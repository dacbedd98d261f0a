# Notes

## Open questions
- **How even does a wall have to be?** SPEC.md only says that halos are kept away from edges. Here, a wall that's no brighter than white isn't shaded at all, by the preview or by the grid (rule 6). A surface that's brighter than white does follow its region's curve. So on a limited display, a flat one can be nearly twice as bright in one part of the frame as in another, though it changes gradually. Removing that would take one curve for the whole picture, and cost contrast in the highlights.
- **What is a relative error, near black?** SPEC.md doesn't say. Here it's the largest difference in any channel, divided by the original pixel's brightest channel. A pixel that's dimmer than the preview's first level (1/3295 of white) is measured against that level instead. Otherwise invisible specks that round to black would all be 100% wrong, and take every patch from the highlights.
- **What if the allowance is too small for any grid?** Encoding fails and names the minimum. It doesn't silently write a file that has lost its brightness.
- **Should negative samples be accepted?** Some renderers' filters leave them. They're refused, like NaN and infinity, with the pixel's position, since neither layer can store them. -0 is black.

## Rules that must always hold
1. My preview has the same pixels whether the gain layer is there, removed or damaged, and whatever allowance I chose.
2. The gain layer never adds more bytes to my file than I allowed.
3. No pixel is patched while one with a larger relative error goes without.
4. Pure black comes back exactly black, on every display.
5. No pixel comes back brighter than my display can show.
6. A bright window puts no halo on the wall beside it, on any display. A flat wall that's no brighter than white comes back as one color at any allowance, apart from its patched pixels. With 1000 bytes or more, a gray one beside a smooth window is even to within 2%, patches and all.
7. A damaged file is refused, and never crashes my program. Nor does rendering a file that was accepted.

## Other rules
- The allowance counts the PNG chunk's 12 bytes of framing. A layer is at most 2 GiB, which is a chunk's limit, and a picture at most 2^32 pixels.
- Spare bytes go to patches until every error is under 0.15%, so a very large allowance costs up to ten bytes a pixel. A tie goes to the earlier pixel.
- Errors are measured at full brightness, before any patch.
- An allowance of a few dozen bytes can't hold enough levels to keep a wall and a window apart, and gives large errors in both. The encoder still writes the best layer that it finds.
- Colors have sRGB's primaries. There's no automatic exposure, so a picture that fits under white gets its plain sRGB as its preview.
- A display gets the share of each gain's stops that it has of the stops from white to the picture's brightest pixel. So one very bright pixel makes the rest dimmer on a limited display.
- A display that reaches the picture's brightest pixel, and white, gets the whole layer. Otherwise one that reaches just white gets the preview, and a dimmer one gets the preview scaled down. A display's peak has to be above 0.
- A file with no gain layer renders as its preview.
- A gain layer whose grid has more columns or rows than its picture is refused as malformed. The encoder never writes one, and it would let a small file take far longer to render than `max_pixels` suggests.
- Only eight-bit RGB PNGs without interlacing are read. Another program may recompress the file or move the gain layer. If it moves it ahead of the pixels, damage to that chunk's length spoils the preview too.
