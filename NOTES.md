# Notes

## Open questions
- **How strict is a layout's reading order?** SPEC.md doesn't say. Here a box that's drawn wholly
  below and to the left of another, in a neighbouring column, may be read before or after it. So a
  phone can weave a sidebar in among the stories. The drawing decides this, and not the pixel heights.
- **Which boxes are required?** Here every box is, unless it's declared `optional`, so that a
  misspelled name is an error and not a second box.
- **Are boxes that aren't stories, such as adverts, free to move?** Here they aren't. An advert that
  moves needs a different optional name in each place.

## Rules that must always hold
1. Boxes never overlap, and never leave the screen.
2. The widths and gaps in each row add up exactly to its available pixels.
3. A size that I fixed stays fixed, and a box that stretches is never under its minimum.
4. A required box that's missing from any layout is an error.
5. The reading order has every box once, and goes against none of my layouts.
6. I'm told of a contradiction only if there's no such order, and the boxes named really cause it.

## Other rules
- A drawing that straight cuts can't divide, such as a pinwheel, is an error that names its boxes.
- A grid is a column of rows. But where stories run on past a fixed sidebar, they stay in one column.
- A row or column stretches if any box in it does. A fixed box with room to spare sits at its top left.
- If nothing in a row stretches, its spare pixels are a blank at its right end.
- A box that's drawn across the whole of its column isn't listed as a row of its own.
- A stretching box with no `w>=` is at least 1 pixel wide. Fractions of a pixel pass to later boxes.
- A page is as short as its boxes allow, at any width. A `:` box grows only beside a taller neighbour.
- A layout that doesn't fit its own starting width is an error. Two layouts can't share a name or width.
- A screen under the narrowest layout's width gets that layout if it fits, and is an error if not.
- Where several reading orders would do, the next box is the highest free one in the narrowest
  drawing, and then the leftmost. A box that it lacks comes only when none of its own is free.
- Contradictions that are linked through shared boxes are reported as one: a circle in which every
  box is needed, and then the names of the others.
- Reading stops at the first mistake of syntax. Other mistakes are reported together, except that
  the order isn't checked until every drawing can be divided. After any error, nothing is written.
- Names are letters and digits of any script, with `-` and `_`, and case matters. Rows are read from
  the left in every script. Wide characters take two columns, and a drawing can't have tabs.
- A number of pixels is a whole number up to 1,000,000,000, and only a gap or a margin can be 0.
