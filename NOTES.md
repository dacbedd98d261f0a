# Notes

## Open questions
- **May a firefly lower an automatic exposure?** Its last step lowers it until no sample would overflow, so one pixel near the largest float can still darken a dim frame by many stops. The owner has kept those steps, so rule 14 compares two pictures at the same exposure.

## Rules that must always hold
1. My preview has the same pixels whether the gain layer is there, removed or damaged, and whatever allowance I chose.
2. The gain layer, exposure included, never adds more bytes to my file than I allowed.
3. No pixel is patched while one with a larger relative error goes without. Pixels whose errors are exactly equal are patched all together or not at all.
4. Pure black comes back exactly black at any exposure, on every display, with any black level and in the frame's own light.
5. No pixel comes back brighter than my display can show.
6. A bright window puts no halo on the wall beside it, on any display. A flat wall that's no brighter than white comes back as one color, patches and all, at any allowance. With 16,000 bytes or more, a flat gray surface up to 100 times white has no step of 5% between neighbors, beside a round window that's flat or glows smoothly up to ten million.
7. A damaged file is refused, and never crashes my program. Nor does rendering a file that was accepted.
8. Files that I've already written still open, and render as they always did.
9. With a whole exposure other than 0, my preview and my picture on every display are exactly what I'd get by scaling the frame myself and allowing four bytes less. An exposure of 0 costs nothing.
10. The frame's own light is finite, for any file that's accepted.
11. With a black level of 0, my picture is exactly what it is with none.
12. A black level never makes a sample darker, and leaves those at or above the top exactly as they were. The *top* is the smaller of white and the display's peak.
13. A brighter gray is never darker in my preview than a dimmer one.
14. Pixels that are set aside never change the rest of my preview by more than 10%. That's against the same picture with them dimmed to the highlight level, and is measured as a relative error is.

## Other rules
The owner has settled these:
- The exposure is 0 unless the caller asks for another. A picture that fits under white gets its plain sRGB as its preview, and no gain brings back what rounds to black, so a dim one needs an exposure.
- The caller limits an untrusted file's size, since `max_pixels` doesn't bound the time to decode.
- A relative error is the largest difference in any channel, divided by the original pixel's brightest channel. A pixel that's dimmer than the preview's first level (1/3295 of white) is measured against that level instead. A sample above the most that a patch can store, which is 0.27% under the largest float, counts as that much.
- The smallest allowance is 24, or 28 with an exposure other than 0, however poor the result. With less, encoding fails and names the minimum.
- Negative samples are refused, like NaN and infinity, with the pixel's position, whatever exposing would make of them. -0 is black.
- A black level doesn't lift pure black, or light that was stored as black, and it stays a call of its own.

The rest:
- The exposed frame is what's stored, so a picture in these rules is the exposed one. An allowance is what's left once an exposure other than 0 has taken its four bytes.
- An exposure is an F32, and is stored exactly. -0 is 0, and costs nothing. A sample that exposing takes under the smallest float becomes black.
- A frame that has both a bad sample and one that would overflow is refused for the bad one, wherever they are. Either refusal names the first such pixel, row by row.
- An automatic exposure has to be found before the smallest allowance is known. So there, a bad sample is reported ahead of an allowance that's too small.
- The allowance counts the PNG chunk's 12 bytes of framing. A layer is at most 2 GiB, which is a chunk's limit, and a picture at most 2^32 pixels. An exposure's four bytes count toward that limit, so in rule 9 a larger allowance counts as 2 GiB before they're taken off.
- Spare bytes go to patches until every error is under 0.15%, so a very large allowance costs up to ten bytes a pixel. If the pixels of a tie don't all fit, neither they nor any pixel with a smaller error gets a patch, and those bytes go unspent.
- A surface that's brighter than white counts as flat where pixels of exactly one color fill a square of two by two, or two places along the frame's edge. Its level then gets one gain everywhere, even in a smooth gradient that shares that level.
- With 4000 bytes or more, a flat window decides the gain of its preview level, even where that takes a sky at the same level further off. Windows that share a level and are within 2% of each other get the gain that's midway between them.
- Errors are measured at full brightness, before any patch.
- An allowance of a few dozen bytes can't hold enough levels to keep a wall or a flat sky apart from a window, and gives large errors in both. The encoder still writes the best layer that it finds.
- Colors have sRGB's primaries, and a file is read as sRGB even if it names another gamma or profile.
- A picture's brightest pixels are set aside, one for each whole 10,000 that it has. A pixel is as bright as its brightest channel. The *highlight level* is the brightness of the brightest pixel left, or white if that's more, and it's stored exactly.
- With an allowance under 100, and in a file from before there were highlight levels, the gain layer's highlight level is the peak, or white if that's more. The preview sets the same pixels aside at any allowance.
- A display gets the share of each gain's stops that it has of the stops from white to the highlight level.
- A display that reaches the highlight level gets the whole layer. Otherwise one that reaches just white gets the preview, and a dimmer one gets the preview scaled down. A display's peak has to be above 0.
- A pixel that's then too bright for the display is dimmed to fit, and keeps its hue, whether it's patched or not.
- Pixels above the highlight level get the preview's top levels to themselves: one for each 1/64 of a stop that the peak is above the highlight level, and nine at most. Where a grid is too coarse to keep those levels apart from the rest, it's fitted to the rest.
- A file with no gain layer renders as its preview.
- A black level is applied last, to the picture that the display would get without one. Each sample under the top becomes `black + sample × (1 − black / top)`, patched or not, and the exposure doesn't scale it. Rounding never takes a sample under what it was, or over the top.
- A black level has to be at least 0 and less than the top, and -0 is 0. Any other number is refused with an error. So it goes to its own call, `render_lifted`, since a `render` that could fail would no longer compile in a caller that lists its failures.
- The pixels that a black level leaves black are those that are black in the preview and have no patch. That includes light so dim that it was stored as black, which a file can't tell from pure black. Any other pixel is lifted in all three channels, even one that's 0, and even if this display would have shown it as black.
- Damage that turns all four letters of the gain layer's name into IDAT is an exception to rule 1. The preview is then refused.
- A gain layer whose grid has more columns or rows than its picture is refused as malformed. The encoder never writes one, and it would let a small file take far longer to render than `max_pixels` suggests.
- A gain layer whose exposure isn't from -100 to 100 is refused as malformed.
- Only eight-bit RGB PNGs without interlacing are read. Another program may recompress the file or move the gain layer, though PNG's rules tell one that rewrites the pixels to drop that chunk, which leaves just the preview. If it moves it ahead of the pixels, damage to that chunk's length spoils the preview too.
