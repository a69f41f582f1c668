# Notes

## Open questions
- **Should stories keep their edges when a sidebar's box joins their column?** Beside a tall box, a
  sidebar's box that's drawn wholly below a story now forms one column with it, as a button does. The
  story then has a stretching blank beside it: in one test it ends at 500, and the story above it at
  790. Rule 8 already leaves out stories that aren't cut down along their edges, so the rule for
  columns stands, and README.md names this among the limits. Such a box is no longer in a sidebar, so
  rule 14 doesn't cover it: drawing it narrower can move the story's edge, by a pixel of rounding, or
  by more on a screen where its width holds the column.

## Rules that must always hold
1. Boxes never overlap, and never leave the screen.
2. The widths and gaps in each row add up exactly to its available pixels.
3. A size that I fixed stays fixed, and a box that stretches is never under its minimum.
4. A required box that's missing from any layout is an error.
5. The reading order has every box once, and goes against none of my layouts.
6. I'm told of a contradiction only if there's no such order, and the boxes named really cause it.
7. A box that I draw alone on its lines, with equal blanks to the two sides of the page, and that lines
   up with no other row, is centred on every screen to within a pixel. It's below everything that I
   drew above it, and above everything that I drew below it.
8. Stretching stories that I draw one under another with the same edges, and that run on past the end
   of a fixed sidebar, have the same edges on the screen, apart from the limits that README.md gives
   under "Rows and sidebars".
9. Adding or removing a comment, or a whole line that holds only a comment, never changes the reading
   order, a layout or a rectangle, or whether my file is accepted. There are three exceptions: a
   comment that I type on an empty line uses that line up, a comment has to be UTF-8 like the rest of
   the file, and a `#` hides any of the drawing that's to its right. A comment is ignored whatever
   spaces come before it.
10. A line number in a message is the line that my editor shows for the thing that it's about.
11. On every screen, a box with a shape has exactly the height that its width gives, or at least that
    with `:` sides.
12. No box or page is wider than its maximum.
13. Twins are exactly equally wide on every screen.
14. If a sidebar's boxes share one `w=` and one edge, drawing some narrower doesn't part the stories'
    edges, unless it leaves a row centred.

## Other rules
- A drawing that straight cuts can't divide, such as a pinwheel, is an error that names its boxes.
  Only the first such place in each layout is reported.
- An edge stretches if any of its characters is `~` or `:`, and the opposite edge has to agree.
- Columns are joined in one pass from the left. Two fixed ones that stayed apart aren't compared again
  when a story joins the second. Whether two rows stay together is decided before any are joined.
- A row or column stretches if any box in it does. A fixed box with room to spare sits at its top left.
- If nothing in a row stretches, its spare pixels are a blank at its right end.
- A box with no blank beside it in its column isn't listed as a row of its own.
- A stretching box with no `w>=` is at least 1 pixel wide. Fractions of a pixel pass to later boxes.
- A page is as short as its boxes allow, at any width. A `:` box grows only beside a taller neighbour.
- A layout that doesn't fit its own starting width is an error. Two layouts can't share a name or width.
- A screen under the narrowest layout's width gets that layout if it fits, and is an error if not.
- Adverts are ordered like stories, so one that moves needs a different optional name in each place.
- Where several reading orders would do, the next box is the highest free one in the narrowest
  drawing, and then the leftmost. A box that it lacks comes only when none of its own is free.
- Contradictions that are linked through shared boxes are reported as one: a circle in which every
  box is needed, and then the names of the boxes that other such circles need. A box that only lies
  between those at fault isn't named.
- Reading stops at the first mistake of syntax. Other mistakes are reported together, except that
  the order isn't checked until every drawing can be divided. After any error, nothing is written.
- A message about a whole box gives the line of its top edge. An edge that runs off the end of a
  drawing is reported on the line just below the drawing's last, whatever is there.
- Case matters in names. Rows are read from the left in every script. Wide characters take two columns.
- A number of pixels is a whole number up to 1,000,000,000, and only a gap or a margin can be 0.
  So a shape can't end in `+0`. The height that a shape gives can be more than 1,000,000,000.
- A `w<=` can equal the box's minimum, and a `max` its layout's width. A `w<=` on a fixed width or
  under the minimum is a mistake about the whole box, and a malformed shape is one about its own line.
