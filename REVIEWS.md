# Reviews

## 2027-01-08, at 7f132e7

One bug was found.

### Bug: a sidebar's box that's drawn narrower takes 245 pixels from the stories

    layout desktop 900 gap=10
    +~~~~~~~~~~~~~~~~~~+ +-----------------------+
    | lead h=100       | | most-read w=300 h=100 |
    +~~~~~~~~~~~~~~~~~~+ +-----------------------+
    +~~~~~~~~~~~~~~~~~~+ +----------------+
    | world h=100      | | ad w=300 h=100 |
    +~~~~~~~~~~~~~~~~~~+ +----------------+
    +~~~~~~~~~~~~~~~~~~+
    | sport h=100      |
    +~~~~~~~~~~~~~~~~~~+

- **Input:** that file, with `--width 1280`. Each sidebar box is drawn just wide enough for its label.
- **Right answer:** the three stories have the same edges, to within a pixel. They're drawn with the
  same edges and run on past a fixed sidebar, so rule 8 in NOTES.md applies. README.md's limit for two
  rows that each have a sidebar's box allows more only if those boxes' widths differ or a `w>=` holds a
  story, and says "Give those boxes one width". Both are `w=300`, and there's no `w>=`. The limit says
  nothing of how wide they're drawn.
- **What it did:** `lead` is 970 wide, and `world` and `sport` are 725. `most-read` is at x=980 and `ad`
  at x=735. It exits with 0, and gives no warning. With `ad` drawn only three characters narrower than
  `most-read`, the stories are 970 and 847 wide. With two, they're all 970.

### For the owner to decide
Each of these was seen. They follow the written rules, or are named as gaps, but could hurt an editor.
1. **A grid beside a tall sidebar loses its rows.** With `a h=100` and `b h=200` over `c` and `d`, and one
   sidebar down beside all four, `c` starts at y=110 and `d` at y=210, though they're drawn level.
2. **Rule 8's limits give no warning.** Draw a story beside a `w=300` sidebar, a full-width banner under
   both, and a second story with the first's edges. On a screen of 1280, they were 970 and 635 wide. A
   centred row of two stories that doesn't line up moved an edge by over 200 pixels.
3. **An advert that's off centre under a masthead and a search box can get a page refused.** With
   `advert w=970`, `search w=200` and `gap=16`, the message is "starts at 1024 px, but needs 1186 px",
   and names no box.
4. **Matching pictures aren't twins if the boxes under them have different limits.** Two `h=1:1`
   pictures beside a short sidebar were both 480 wide on a screen of 1281. With a story under each, one
   of them `w>=100`, they were 480 and 481, though that minimum held nothing.
5. **Freed pixels pass over a part at its maximum,** against the ticket's words. This is the first
   question in NOTES.md. On a screen of 1001, the example has 13 pixels before `most-read`, not 12.
6. **Twins can pull a centred row off centre.** Four of them had blanks of 97 and 95 at their sides.
7. **Some drawn space comes to nothing.** An advert with two empty columns on each side is at x=0, and
   not centred. Five empty lines between two rows of the page are described as a blank, but get 0 pixels.
8. **Words that are spelt with a joiner can't be names.** The Sinhala for "sport" has U+200D, and many
   Persian plurals have U+200C. The message says to use letters, and the fault can't be seen.
9. **A box can be named `gap` or `blank`,** and the text then has `gap 495 + gap 10 + blank 495`.

### Tried, with nothing found
- The given cases, apart from the two that the ticket replaces.
- 2,400 random drawings with shapes, twins, minimums and maximums, on 26,000 screens from the narrowest
  that fits to 1,000,000,000. A separate model worked each rectangle out again from the description.
  Comments, CR LF and a byte order mark changed no answer.
- 2,400 files of two to five layouts, 1,000 of them contradictory. The boxes that were named matched a
  search of every set of boxes, and their line numbers were right.
- 3,400 centred boxes, and 12,000 grids with sidebars whose boxes are drawn equally wide. Stories' edges
  were over a pixel apart only in drawings with a centred row of several boxes, a limit in README.md.
- 4,800 damaged or cut-short copies of the example, a file given twice over, the output piped back in,
  a folder, a full disk and bad widths. Nothing crashed.
- Names in a dozen scripts, and boxes named `layout` and `optional`.
- Grids and contradictions of 1,000 boxes in up to five layouts. The slowest took 1.6 seconds.

## 2027-01-08, at 6a27b59

No new bug was found. The one above is still there. This review looked where that one didn't: at how far
down a sidebar's boxes land, at files with many layouts, and at the edges of the text and the options.

### For the owner to decide
Each of these was seen. None breaks a written rule for certain, but each could hurt an editor. The
layouts have `gap=10`, and the screen is 1280 wide unless it's given.
1. **Once stories run on, a sidebar's box isn't kept beside the story that it's drawn beside.** Draw
   `lead h=600`, `world h=100` and `sport h=100` in a column, and `ad w=300 h=100` level with `world`.
   `world` is at y=610, but `ad` is at y=360, wholly beside `lead`. On the left, this parts the screen
   from the reading order. With `lead` and `world` both `h=100`, a `nav w=200 h=300` that's drawn level
   with `world` is at the top left corner, but is read after `lead`.
2. **Adding a story changes the height of a `:` sidebar above it.** `weather w=300 h>=80`, drawn level
   with `lead h=400`, is 400 high. With `world h=100` under `lead` it's 250, so they no longer end level.
   With `lead h=100` and `world h=600` it's 350, far taller than the only box that it's drawn beside.
3. **A phone can't list a sidebar last if its boxes end level with the stories.** The desktop has `lead`
   beside `weather`, `world` beside `most-read`, and two more stories below. A phone with the four stories
   first is refused: "desktop has weather above world". With `weather` drawn two lines taller, and
   `most-read` moved down under it, it's accepted. README.md gives the rule, but the message has no hint.
4. **A contradiction among very many layouts can take minutes to report.** Take 500 optional boxes, and
   19 one-column layouts that each have a random 12% of them, in one order, between `top` and `foot`. A
   twentieth has just `foot` above `top`. It had printed nothing after 4 minutes, and takes under 0.1 s
   with those two the right way up. Twelve layouts, with 20% each, took 17 s. It isn't counted as a bug,
   since no homepage is like that: 8 layouts of 200 boxes, or 40 of 100, took 0.1 s.
5. **A centred advert can land clear of the only box above it.** Under `lead w<=600`, on a screen of
   1920, `ad w=300` is at x=810 while `lead` ends at 600. The page's column is described as `w<=600`.
6. **Two spaces between neighbours move their edges, with no warning.** With three equal boxes over a
   double one and a single, the last boxes of the rows are drawn alike, but are 420 and 410 wide.
7. **A comment that's indented with a no-break or an ideographic space gets the file refused.** A Japanese
   keyboard types the second. Rule 9 doesn't list this, and the message quotes what looks like a space.
8. **Some numerals can't be in a name,** though NOTES.md allows the digits of any script: the zero in
   `二〇二七`, and the Ethiopic `፩`. Nor can the dots that Tibetan and Catalan have inside words.

### Tried, with nothing found
- 20,000 random drawings with ragged edges, holes, shapes and limits, each on three screens, and checked
  against the drawing and not its description. A mirror image was cut the same way, and indenting changed
  nothing. Boxes stayed on the sides that they were drawn on, and none was read after one directly below
  it on the screen. The text and the JSON had the same rectangles. The 248 drawings with a centred box
  kept it centred, with or without `max`.
- 31 names with conjuncts, half-width kana, decomposed Hangul and the like. Each that was accepted took
  the columns that the C library gives it.
- Groups nested 2,000 deep, and 5,000 stories beside one sidebar. The slowest took 1.9 seconds.
- Files with CR alone, in UTF-16, or with box-drawing characters, which were refused. A comment with
  U+2028, a form feed and a NUL in it didn't move a line number.
- A link, a pipe, a closed input, file names that start with `-` or aren't UTF-8, and a dozen odd ways to
  write the options.
