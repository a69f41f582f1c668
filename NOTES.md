# Notes

## Rules that must always hold
1. Boxes never overlap, and never leave the screen.
2. The widths and gaps in each row add up exactly to its available pixels.
3. On every screen, a size that I fixed stays fixed, a box that stretches is never under its minimum,
   and no box or page is wider than its maximum. A box with a shape has exactly the height that its
   width gives, or at least that with `:` sides.
4. Twins are exactly equally wide on every screen.
5. A required box that's missing from any layout is an error.
6. The reading order has every box once, and goes against none of my layouts.
7. I'm told of a contradiction only if there's no such order, and the boxes named really cause it.
8. A box that I draw alone on its lines, with equal blanks to the two sides of the page, and that lines
   up with no other row, is centred on every screen to within a pixel. It's below everything that I
   drew above it, and above everything that I drew below it.
9. Stretching stories that I draw one under another with the same edges, and that run on past the end
   of a fixed sidebar, have the same edges on the screen. If a sidebar's boxes share one `w=` and one
   edge, drawing some narrower doesn't part the stories' edges, unless it leaves a row centred.
   This holds apart from the cases under "Limits" in README.md. One is that a box which is drawn wholly
   above or below a story joins its column, even if it's meant for a sidebar.
10. Adding or removing a comment, or a whole line that holds only a comment, never changes the reading
    order, a layout or a rectangle, or whether my file is accepted, whatever spaces come before it.
    There are three exceptions: a comment that I type on an empty line uses that line up, a comment has
    to be UTF-8 like the rest of the file, and a `#` hides any of the drawing that's to its right.
11. A line number in a message is the line that my editor shows for the thing that it's about.

## Other rules
- A drawing that straight cuts can't divide, such as a pinwheel, is an error that names its boxes.
  Only the first such place in each layout is reported.
- An edge stretches if any of its characters is `~` or `:`, and the opposite edge has to agree.
- Two fixed columns that stayed apart aren't compared again when a story joins the second. Whether two
  rows stay together is decided before any columns are joined.
- A row or column stretches if any box in it does. A fixed box with room to spare sits at its top left.
- If nothing in a row stretches, its spare pixels are a blank at its right end.
- A box with no blank beside it in its column isn't listed as a row of its own.
- A stretching box with no `w>=` is at least 1 pixel wide. Fractions of a pixel pass to later boxes.
- A page is as short as its boxes allow, at any width. A `:` box grows only beside a taller neighbour.
- A layout that doesn't fit its own starting width is an error. Two layouts can't share a name or width.
- Adverts are ordered like stories, so one that moves needs a different optional name in each place.
- Where several reading orders would do, the next box is the highest free one in the narrowest
  drawing, and then the leftmost. A box that it lacks comes only when none of its own is free.
- Contradictions that are linked through shared boxes are reported as one: a circle in which every
  box is needed, and then the names of the boxes that other such circles need. A box that only lies
  between those at fault isn't named.
- Reading stops at the first mistake of syntax. Other mistakes are reported together, except that
  the order isn't checked until every drawing can be divided. After any error, nothing is written.
- A message about a whole box gives the line of its top edge. That includes a `w<=` on a fixed width
  or under the minimum, but a malformed shape is reported on its own line. An edge that runs off the
  end of a drawing is reported on the line just below the drawing's last, whatever is there.
- Case matters in names. Rows are read from the left in every script. Wide characters take two columns.
- A number of pixels is a whole number up to 1,000,000,000, and only a gap or a margin can be 0.
  So a shape can't end in `+0`. The height that a shape gives can be more than 1,000,000,000.
