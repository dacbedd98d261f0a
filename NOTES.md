# Notes

## Open questions
- **Should one stray pixel dim the whole picture?** A limited display's share of each gain is set by the brightest pixel. With one pixel of ten million in the demo's room, its sun of 5000 shows as 1.7 on a display of 5, and as 77 on one of 5000. Setting the share by a high percentile would avoid that, and clip whatever is brighter.
- **Should a dim picture be exposed first?** It isn't, so its shadows get only the preview's few darkest levels, and no gain brings back what rounds to black. At a hundredth of its brightness, the demo's room comes back 19% off on average, and not 1%. For now the caller has to scale it.
- **Should the time to decode have a limit of its own?** `max_pixels` doesn't bound it. A forged file of one pixel and many empty blocks takes about 2 seconds a megabyte, which is 13 times what zlib takes. For now the caller has to limit the file's size.
- **What is a relative error, near black?** SPEC.md doesn't say. Here it's the largest difference in any channel, divided by the original pixel's brightest channel. A pixel that's dimmer than the preview's first level (1/3295 of white) is measured against that level instead. Otherwise invisible specks that round to black would all be 100% wrong, and take every patch from the highlights.
- **What if the allowance is too small for any grid?** Encoding fails and names the minimum. It doesn't silently write a file that has lost its brightness. But an allowance just over the minimum is accepted, however poor the result: the demo's room is 430% off on average with 24 bytes, and 17% with 40. The alternative is a higher minimum.
- **Should negative samples be accepted?** Some renderers' filters leave them. They're refused, like NaN and infinity, with the pixel's position, since neither layer can store them. -0 is black.

## Rules that must always hold
1. My preview has the same pixels whether the gain layer is there, removed or damaged, and whatever allowance I chose.
2. The gain layer never adds more bytes to my file than I allowed.
3. No pixel is patched while one with a larger relative error goes without. Pixels whose errors are exactly equal are patched all together or not at all.
4. Pure black comes back exactly black, on every display.
5. No pixel comes back brighter than my display can show.
6. A bright window puts no halo on the wall beside it, on any display. A flat wall that's no brighter than white comes back as one color, patches and all, at any allowance. With 16,000 bytes or more, a flat gray surface up to 100 times white has no step of 5% between neighbors, beside a round window that's flat or glows smoothly up to ten million.
7. A damaged file is refused, and never crashes my program. Nor does rendering a file that was accepted.

## Other rules
- The allowance counts the PNG chunk's 12 bytes of framing. A layer is at most 2 GiB, which is a chunk's limit, and a picture at most 2^32 pixels.
- Spare bytes go to patches until every error is under 0.15%, so a very large allowance costs up to ten bytes a pixel. If the pixels of a tie don't all fit, neither they nor any pixel with a smaller error gets a patch, and those bytes go unspent.
- A surface that's brighter than white counts as flat where pixels of exactly one color fill a square of two by two, or two places along the frame's edge. Its level then gets one gain everywhere, even in a smooth gradient that shares that level.
- Errors are measured at full brightness, before any patch.
- An allowance of a few dozen bytes can't hold enough levels to keep a wall and a window apart, and gives large errors in both. The encoder still writes the best layer that it finds.
- Colors have sRGB's primaries, and a file is read as sRGB even if it names another gamma or profile. There's no automatic exposure, so a picture that fits under white gets its plain sRGB as its preview.
- A display gets the share of each gain's stops that it has of the stops from white to the picture's brightest pixel. So one very bright pixel makes the rest dimmer on a limited display.
- A display that reaches the picture's brightest pixel, and white, gets the whole layer. Otherwise one that reaches just white gets the preview, and a dimmer one gets the preview scaled down. A display's peak has to be above 0.
- A file with no gain layer renders as its preview.
- Damage that turns all four letters of the gain layer's name into IDAT is an exception to rule 1. The preview is then refused.
- A gain layer whose grid has more columns or rows than its picture is refused as malformed. The encoder never writes one, and it would let a small file take far longer to render than `max_pixels` suggests.
- Only eight-bit RGB PNGs without interlacing are read. Another program may recompress the file or move the gain layer, though PNG's rules tell one that rewrites the pixels to drop that chunk, which leaves just the preview. If it moves it ahead of the pixels, damage to that chunk's length spoils the preview too.
