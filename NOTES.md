# Notes

## Open questions
- **What is a relative error, near black?** SPEC.md doesn't say. Here it's the largest difference in any channel, divided by the original pixel's brightest channel. A pixel that's dimmer than the preview's first level (1/3295 of white) is measured against that level instead. Otherwise invisible specks that round to black would all be 100% wrong, and take every patch from the highlights.
- **What if the allowance is too small for any grid?** Encoding fails and names the minimum. It doesn't silently write a file that has lost its brightness.
- **Should negative samples be accepted?** Some renderers' filters leave them. They're refused, like NaN and infinity, with the pixel's position, since neither layer can store them. -0 is black.

## Rules that must always hold
1. My preview has the same pixels whether the gain layer is there, removed or damaged, and whatever allowance I chose.
2. The gain layer never adds more bytes to my file than I allowed.
3. No pixel is patched while one with a larger relative error goes without.
4. Pure black comes back exactly black, on every display.
5. No pixel comes back brighter than my display can show.
6. A bright window puts no halo on the dark wall beside it.
7. A damaged file is refused, and never crashes my program.
