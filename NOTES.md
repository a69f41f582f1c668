# Notes

## Open questions
- **How strict is a layout's reading order?** SPEC.md doesn't say. Here a box that's drawn wholly
  below and to the left of another, in a neighbouring column, may be read before or after it. So a
  phone can weave a sidebar in among the stories. The drawing decides this, and not the pixel heights.
- **Which boxes are required?** Here every box is, unless it's declared `optional`, so that a
  misspelled name is an error and not a second box.
- **Are boxes that aren't stories, such as adverts, free to move?** Here they aren't. An advert that
  moves needs a different optional name in each place.

## Rules that must always hold
1. Boxes never overlap, and never leave the screen.
2. The widths and gaps in each row add up exactly to its available pixels.
3. A size that I fixed stays fixed, and a box that stretches is never under its minimum.
4. A required box that's missing from any layout is an error.
5. The reading order has every box once, and goes against none of my layouts.
6. I'm told of a contradiction only if there's no such order, and the boxes named really cause it.
