# The Never-Repeating Parasol

This page designs the cloth for a parasol. You slide families of crossing lines, and every crossing
grows a diamond. The diamonds lock into a Penrose-style canopy, which you can color, watch spinning,
and print as wedges to trace onto fabric.

## Starting it

It's written in Stet, and needs Node 22.15 or later to build.

    stet run --watch       # serves it at http://127.0.0.1:8080
    stet prove             # proves the claims
    stet test --scripts    # runs the tests, some of them in Chromium
    stet release           # writes the site to site/dist

## Making a parasol

Say that your frame has 14 ribs of 48 cm. With it open, you measure 18.5 cm between two neighboring
ribs at their tips, and 10.0 cm halfway along.

1. **Choose a pattern** on the Lines tab. Click Dahlia, and the caption says "592 diamonds · 14-fold
   symmetry". To make your own, choose 5, 7 or 9 directions, and drag a line or a slider to slide
   one family. "All together" keeps the pattern symmetric, and Fineness fits in more diamonds. To
   see which lines make a diamond, point at it with the mouse, a tap, or the arrow keys at the Tab
   stop after the zoom buttons.
2. **Color it** on the Colors tab, by shape, ribbon or star, from a palette or with your own colors.
   The Twirl tab spins it and shows the rings that it melts into. Drag it or press ← or → to flick
   it.
3. **Enter your frame** on the Print tab. Set Rib length to 48 and Ribs to 14. Move Slope until "Tip
   to tip" is 18.5 cm, which is at 30°. Then move Bow until "Mid-rib gap" is 10.0 cm, as it is at
   60%.
4. **Print the wedges,** in full color, or pale with a letter on each piece. With the usual seam
   allowance of 10 mm, the page says "1 template of 6 sheets, and a guide", and names that template
   "Wedges 1 to 14". Click "Print 7 pages", and print at 100% on A4 or Letter. "Download SVG" gives
   the same templates as one file.
5. **Trace them.** Check that the bar on each sheet is 5 cm long, trim the sheets, and tape them
   together. Trace a template once for each wedge that it names. Cut on the dashed line, match the
   notches, and stitch on the solid one.

Before you print, you can click any piece of a template to touch it up in another color. The buttons
in the corner undo, redo and copy a link to the design.

## The rules

A "gap" is the distance from one line of a family to the next, and a "side" is a diamond's side. A
"tile" is a diamond as it lies on the canopy, trimmed at the hem, and a "piece" is the part of a
tile that's on one wedge. An "ink" is one of the five colors, A to E.

### The pattern

- Each crossing of two lines makes exactly one diamond. The diamonds leave no gaps, don't overlap,
  and have no repeating block.
- If three lines meet, the page nudges them and says so. They meet if the third passes within a
  ten-millionth of a gap of the crossing, anywhere up to five sides past the ribs' tips, so a
  meeting may be out of sight.
- All the families that meet are nudged together, in steps of 0.01% of a gap. If 50 steps didn't
  part them, they'd be nudged one at a time, which may spoil the symmetry. Your own offsets are
  kept, so a nudge goes away when the lines no longer meet.
- The symmetry in the caption is that of the diamonds. Ribbons' colors may have less.

### Colors

- Coloring by shape gives each angle its own ink. No color is see-through, whatever a link says.
- A star is a ring of diamonds that all meet at their sharp corners. A diamond that's in two goes
  with the one that has more points, and one that's in none is background.
- Where two colored ribbons cross, the one nearer the hub wins.
- Ribbons that are equally far from the hub share an ink when the spacing colors both, even if that
  leaves some inks unused, because symmetry matters more when it spins. The spacing may color one
  and leave its twin as background.

### The frame

- Rib length takes a point or a comma, any number of decimals, and an optional "cm". It's rounded to
  the nearest millimeter, with halves going up, and must then be from 10 to 120 cm. The field shows
  the length that was taken.
- Anything else stays in the field with a message, and the design keeps its length. The Print and
  Download buttons then only take you back to the field. The browser's own Print can't be stopped,
  and prints for the old length.
- That message stays until you enter a length, or Undo, Redo, an earlier design or another browser
  tab brings a different one. If you go to Lines, Colors or Twirl meanwhile, the page reminds you.
- Bow goes from 0% to 100% in steps of 5. It's how much of the slope is gone where a rib leaves the
  hub, so it does nothing at a slope of 0°. A bowed rib is an arc of a circle that curves downward.
  It's as long as the straight rib, and its tip is as far from the shaft.
- Bow changes no diamond, nudge, ink, caption or color key. The twirl shows its dome, as up to 13
  flat bands to a wedge, and nothing behind the dome shows through.
- The patterns and "Surprise me" leave the frame alone.

### Templates

- The cloth runs straight and level from rib to rib, and a template is that cloth laid flat at its
  real size. Each edge is as long as a rib, and it's as wide as the space between two ribs all the
  way down. With no bow, it's a triangle.
- The pattern is stretched toward the hem, so that from straight above the sewn canopy looks as it
  does on the Lines tab. Curves are drawn as short straight steps, and every line is within 0.2 mm
  of its true place.
- The cutting line follows the stitching at the allowance's distance. It runs straight on past the
  hub and the hem, and is cut square above the hub.
- Each edge has three notches, square to the stitching, at each quarter of the rib's length. With no
  allowance there are none, and the guide doesn't mention them.
- With the notches matched, a tile that's split between wedges meets itself across the seam, in one
  color.
- Wedges that are alike are printed once, and their template names them all. Each sheet takes one
  page of A4 or Letter.
- A pale piece's letter is inside it, where its middle is when it's seen from above. A piece under
  9 mm² has no letter, even if it's touched up, because a smaller letter can't be read.
- Each sheet's name is repeated inside its frame, to outlast trimming. It may lie over the pattern,
  but hides no letter, on paper or in the preview. If a letter is in its corner, it moves along the
  top and then down. With no room anywhere, it's drawn faintly beneath the letters.

### Touch-ups

- A click or a tap on the picked wedge's template moves the piece that it landed on to the next ink:
  A, B, C, D, E, and then A again. That holds at any zoom. A pinch, a swipe, or a click in the
  allowance or on bare paper changes nothing. From the keyboard, Tab past the wedges, go to a piece
  with the arrow keys, and press Enter or Space.
- A touch-up changes only color. It belongs to the whole diamond, so one that a seam splits changes
  on both wedges, and counts once. Other wedges that shared the template don't change, so the picked
  one gets its own, which takes more pages.
- It shows wherever the pattern does. The color key counts it under its new ink, and lists an ink
  that only touch-ups use as "Touch-ups".
- A piece that's clicked round to the ink that it would have anyway is no longer a touch-up.
- A touch-up keeps its ink when the coloring, the palette, the frame, the allowance or Fineness
  changes, even under a coloring that would give it that ink anyway. One that ends up beyond the hem
  comes back when there's room.
- It stays with its diamond, even when a nudge moves that diamond by a side. Very rarely, Fineness
  brings such a nudge. For example, take the opening frame with 7 directions at 29, 46, 48, 3, 61,
  78 and 84% and Fineness 18, and touch up wedge 5 at 37 mm to the right of its middle line and 168
  mm below the hub: at Fineness 19, that diamond moves onto the seam with wedge 4.
- A design can have 100, counting any beyond the hem. One more is refused with a message, but each
  of the 100 can still be changed.
- "Clear touch-ups" removes them all, even beyond the hem, and is only there when there are some.
- Sliding any lines, changing the directions, "Surprise me" or choosing a pattern, even the same
  one, clears them in the same step for Undo. Dragging lines back to where they began without
  letting go doesn't, and nor does choosing the directions that are already chosen.
- The page then says how many it cleared, and that Undo brings them back. For a drag it says so
  once, as you let go. It says nothing if none were cleared, or for "Clear touch-ups" or Redo.

### Undo, saving and links

- Every change to the design is saved in your browser, and is in its link. A link or a saved design
  that has no bow or no touch-ups opens with 0% or with none.
- Undo goes back 200 steps. A drag is one step, and so is each press of an arrow key on a slider,
  each touch-up, "Clear touch-ups", and picking an earlier design.
- A link is refused if it can't be read, if Bow's slider can't give its bow, or if it has over 100
  touch-ups or two on one diamond. A link with 100 is about 4 KB long.
- Opening a link doesn't replace your saved design until you change something, and undoing that
  change puts yours back. A link's design is still the link's if it happens to be the same as yours.

### Earlier designs

Opening a link, changing it or picking an earlier design never loses a design of yours. The list of
earlier designs is at the foot of the Lines tab.

- Your design goes at the top of the list when a change to a link's design replaces it, or when you
  pick an earlier one, which comes back exactly as you left it. Ordinary editing adds nothing, and
  neither does a link that you only look at.
- A design that's listed already keeps its place. The one that the page first opens with isn't
  listed.
- An entry names its frame, with any bow, even at a slope of 0°. Its picture widens from the middle
  as far as it must to show every touch-up.
- An entry leaves only by its Remove button, once you confirm. Undo never changes the list. Redo
  lists the design that it replaces again, if you've removed that since.
- While Remove is asking its question, the browser's own Print gives no templates. Answer it first.
- The list outlasts a reload, is the same in every tab, and is no part of a link. If the browser has
  no room for it, the page says so, and doesn't save over your design until there's room.

### On the screen

- Scrolling never changes the design. A finger moves a slider only by tapping it, or by dragging it
  sideways. Until then only the knob follows it, and goes back if the controls scroll. A finger that
  lands while they're scrolling, or that stops their glide, isn't a tap.
- The picture of the lines doesn't scroll at all, so a swipe there drags a line.
- The caption and the news of a nudge never cover each other, the parasol or a button. A window
  that's smaller than any phone may have to scroll.
- A template's name has room for two lines and then scrolls, so that the picture stays still.

## What's proved, and what's only tested

| Subject | Proved | Only tested |
|-|-|-|
| One diamond to a crossing | Any two lines that cross within a set distance of the hub make one diamond, and there are no others. A crossing within 0.01% of a gap of that limit may be left out (`Grid.has_crossing`, `lay_diamonds`). The tiles are just those diamonds, trimmed at the hem, from the lines that you chose and their nudges (`grow`). | The rounded directions are the true ones, and trimming keeps the right part. It drops scraps under a millionth of a square side. |
| No overlaps | Any two diamonds have a straight line between them (overlap.stet). | They still don't overlap once they're trimmed for drawing. |
| No gaps | Every point within the circle through the ribs' tips, to 13 decimal places of a side, is in a diamond (`grow`, gaps.stet). | The tips are on that circle, and the trimmed tiles still cover the canopy, for each fineness and number of ribs. |
| No repeating block | Nothing is proved. | For random offsets and fineness in 5, 7 and 9 directions, no shift of up to about half a rib lands the inner part on itself. |
| Nudges | No diamond is laid while three lines meet. There's a nudge if and only if some met, it's at most 0.5% of a gap, and one is always found (`settle`, parting.stet). | The right families are nudged, in 5 steps at most, and a symmetric pattern stays symmetric. The amber marks and the message are right. |
| Colors | Each tile has its touch-up's ink, or else the coloring's (`paint`). Coloring by shape gives each angle its own ink, and coloring by star gives the background to just the tiles in no star (`Scheme.ink`). No color is see-through (`Palette.color`). | The angles, stars and ribbons are found correctly, and the color key counts them. |
| Wedges | A wedge has one piece of each tile that lies on it, and no others (`cut`). Every piece has its tile's ink, there and when it's laid flat (`lay_flat`). There are six notches, or none with no allowance (`Gore.notches`). | The pieces fill the wedge, and match across each seam. The edges, the pattern's lines, the cutting line and the notches agree with a slow model that walks down a rib, for generated frames and the most extreme ones (gore.tests). |
| Templates | Each wedge is named by exactly one template. That's the wedge's own drawing, or matches it: for each piece in one, the other has a piece of the same ink whose middle is within 0.01 mm (`templates_for`). | Those pieces have the same outlines, alike wedges do share, and the sheets and the SVG file have the canopy's colors. |
| The frame | The patterns and "Surprise me" leave it alone (starters.stet). No button prints or downloads without first asking the Rib length field, and being told to go ahead (app.stet). | The field reads, rounds and refuses a length correctly. |
| Touch-ups | Touching up a diamond moves it on by one ink, and it's no longer a touch-up once it's back at its usual one. Only a 101st is refused, and no design has more than 100, or two on one diamond (touch_ups.stet). A touch-up changes no outline, and no other diamond's ink (`paint`). Changing the lines, choosing a pattern or "Surprise me" clears them (`Design.with_lines`, starters.stet). | The piece that was clicked is found, a touch-up stays on its diamond when anything else changes, and the page tells of those that it clears. |
| Earlier designs | Looking at a link leaves your design alone. If changing the link's design or picking an earlier one replaces yours, yours is set aside for the list (draft.stet). Adding a design puts it at the top, unless it's listed already or is the opening design. Removing one takes out just that one, and neither loses or reorders the others (earlier.stet). Remove does nothing until you've confirmed (app.stet). | A design that's set aside does get listed, and comes back the same. Remove takes the entry that you chose, nothing else takes one off, and other tabs keep up. |

Every other rule is only tested, including the measurements, the sheets and their names, the twirl,
the keys, the sliders, saving, links, Undo and Redo.

**The proofs have these limits.**

- They're about the rules. It's only tested that each control uses the right rule with the right
  values, and that the page draws, prints and saves the answer.
- Each direction is rounded to a billionth. For those directions, the proofs of the tiling hold at
  any offsets and fineness.
- Once the diamonds are trimmed, cut into wedges and laid flat, the proofs say which pieces there
  are and which ink each has. Working out a piece's shape and middle, and so whether it's on a wedge
  at all, is only tested.
- Nudging the lines and laying the diamonds are proved never to crash. The other proofs say what's
  true of a step if it finishes.

**The page tests** read the drawings and figures back. After each event, they all check that your
own design is the one that's saved, unless the browser refused it, and that the saved one stays
while the list can't be stored. One fills Chromium's storage until a design fits and the list
doesn't. Others try touch on every slider, and the layout of every tab in 91 windows from 280 by 240
to 1920 by 1100. The scripts in test/ count a PDF's pages on A4 and Letter, press Print just after
typing a length, and tap a zoomed page.

**Some things have never been tried.** No template has been through a real printer or been sewn.
Stet's pages are experimental, and this one has only run in Chromium, with an emulated touch screen
and never on a real phone. No design has been found that leaves a sheet's name no room.

## The code

It's all in site/src.

- **The rules** have no vars or views. They go in this order: grid, nudge (with its last resort in
  parting), diamonds, shapes, canopy, coloring, touch_ups, wedges, gore, templates, sheets and
  sheet_names. A rib's curve is in arc, and the twirl's bands are in dome. Undo and drags are in
  timeline. Telling a link's design from your own is in draft, and the list of old ones is in
  earlier.
- **The longer proofs** share the geometry in sites. That diamonds don't overlap is in overlap. That
  they leave no gaps goes through extents, search, nearness and gaps. That a nudge is always found
  rests on leeway, which has the build try every three directions.
- **The open design** is changed only by editor, and is kept in the browser by saving. What follows
  from it is in studio, and for the templates, in workroom.
- **The views** start from app. The pictures share view_box for the pointer, and key_pointer for the
  keyboard.
- **The tests** are beside the file that they test, or are named for their subject, as bow.tests,
  layout.tests and the touch_ups_ files are. Their helpers are in testing/. Slow models and spec
  functions are kept apart from the code that they check, even where they look like copies.

It uses Stet's look, tabs, toasts, dialog, shortcuts, icons, extra/undo and extra/zoomable. The
twirl isn't in a zoomable, since dragging there spins it. Nor is the template, since a double click
there moves a piece on by two inks. There's no table or menu, and no list to put in order, so it has
no use for those parts.
