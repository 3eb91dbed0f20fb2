# The Never-Repeating Parasol

Slide families of crossing lines, and every crossing grows a diamond. The diamonds lock into a
Penrose-style canopy, which you can color, twirl and print as wedges to trace onto fabric.

- **Lines.** Choose 5, 7 or 9 directions, or a pattern to start from. Drag a line or a slider to
  slide one family. "All together" keeps the pattern symmetric. Point at a diamond to see its lines,
  with the mouse, a tap, or the arrow keys at the Tab stop after the zoom buttons.
- **Colors.** Color by shape, ribbon or star, from a palette or with your own colors.
- **Twirl.** Watch it spin, flick it by dragging or with ← and →, and see the rings that it melts
  into at speed.
- **Print.** Enter your frame's measurements, with any bow in its ribs. Each wedge prints at its real
  size, with a seam allowance and notches, on A4 or Letter sheets to tape together. The wedges also
  download as one SVG file. Both come in full color, or pale with a letter for each ink.
  Click a piece of the template to touch it up in another ink.

Every change is kept in your browser. The buttons in the corner undo, redo and copy a link to it.
Undo goes back 200 steps, and each press of an arrow key on a slider is one. If you change a link's
design, your own goes under "Earlier designs", at the foot of the Lines tab.

    stet run --watch       # serves it at http://127.0.0.1:8080
    stet prove             # proves the claims
    stet test --scripts    # runs the tests, some of them in Chromium
    stet release           # writes the site to site/dist

It's written in Stet, and needs Node 22.15 or later to build. Stet's pages are experimental, and
this one has only been tried in Chromium.

## The rules that it keeps

Here a "gap" is the distance from one line of a family to the next, and a "side" is a diamond's side.
A "tile" is a diamond as it lies on the canopy, trimmed at the hem. An "ink" is one of the five
colors, A to E.

Every proof in this file has these limits:

- The proofs are about the rules. That each control uses the right rule with the right values, and
  that the page draws, prints and saves the answer, is only tested.
- Each direction is rounded to a billionth. For those directions, the proofs of the tiling hold at
  any offsets and fineness.
- Once the diamonds are trimmed, cut into wedges and laid flat, the proofs say which pieces there are
  and which ink each has. Working out a piece's shape and middle, and so whether it's on a wedge at
  all, is only tested.
- Nudging the lines and laying the diamonds are proved never to crash. The other proofs say what's
  true of a step if it finishes.

| Rule | Proved | Only tested |
|-|-|-|
| Each crossing makes exactly one diamond. | Any two lines that cross within a set distance of the hub make one diamond, and there are no others. A crossing within 0.01% of a gap of that limit may be left out (`Grid.has_crossing`, `lay_diamonds`). The canopy's tiles are just those diamonds, trimmed at the hem, from the lines that you chose and their nudges (`grow`). | That the rounded directions are the true ones, and that trimming keeps the right part. It drops scraps under a millionth of a square side. |
| Diamonds don't overlap. | Any two have a straight line between them (overlap.stet). | That they still don't once they're trimmed for drawing. |
| Diamonds leave no gaps. | Every point within the circle through the ribs' tips, to 13 decimal places of a side, is in a diamond (`grow`, gaps.stet). | That the tips are on that circle, and that the trimmed tiles still cover the canopy, for each fineness and number of ribs. |
| If three lines meet, they're nudged, and the page says so. | No diamond is laid while three lines meet. There's a nudge if and only if some met, it's at most 0.5% of a gap, and one is always found (`settle`, parting.stet). | Which families are nudged, the amber marks, the message, and that a symmetric pattern stays symmetric. |
| A tile that's split between wedges keeps its color. | Each tile has its touch-up's ink, or else the one that the coloring gives it (`paint`). A wedge has one piece of each tile that lies on it, and no others (`cut`). Every piece has its tile's ink, there and when it's laid flat (`lay_flat`). | Where the pieces lie, that they fill the wedge, and that colors match across each seam. |
| Each wedge can be traced from one template. | Each wedge is named by exactly one template. The template is that wedge's own drawing, or matches it: for each piece in one, the other has a piece of the same ink whose middle is within 0.01 mm (`templates_for`). | That those pieces have the same outlines, that alike wedges do share, and that the sheets and the SVG file have the canopy's colors. |
| There's no repeating block. | | For random offsets and fineness in 5, 7 and 9 directions, no shift of up to about half a rib lands the inner part on itself. |

Touch-ups aside, it's also proved that coloring by shape gives each angle its own ink, and that
coloring by star gives the background to just the tiles that are in no star. It's proved that no
color is see-through, whatever a link says. Finding the angles, stars and ribbons is only tested. So
are the measurements, the sheets, the twirl, the keys, links, Undo and Redo.

After each event, every page test checks that your own design is the one that's saved, unless the
browser refused to save it. While there's no room for the list of earlier designs, it checks instead
that the saved design hasn't changed.

Page tests read the drawings and figures back. test/pages.mjs prints to PDF, and checks that each
sheet has a page to itself on A4 and Letter. The other scripts there try the Print button after a
length is typed, and taps on a zoomed page. No template has been through a real printer or been
sewn.

The caption and the news of a nudge never cover each other, the parasol or a button. That's tested
on every tab, in 60 windows from 280 by 240 to 1920 by 1100. One that's smaller than any phone may
have to scroll.

## Rib length

A length that you enter is used or plainly refused. It can have a point or a comma, any number of
decimals, and "cm" after it. It's rounded to the nearest millimeter, with halves going up, and then
has to be from 10 to 120 cm. The field shows the length that was taken.

- Anything else stays in the field, with a message under it, and the design keeps its length. The
  Print and Download buttons then only take you back to the field.
- The message stays until you enter a length, or Undo, Redo, an earlier design or another browser
  tab brings a different one. Going to Lines, Colors or Twirl doesn't end it, and the page says so
  as you go.
- The page can't stop the browser's own Print, which then prints for the old length.

It's proved that no button prints or downloads without first asking the field, and being told to go
ahead (app.stet). The field's answer is only tested, and so are reading and rounding a length.

## Bowed ribs

"Bow" is under "Slope", and goes from 0% to 100% in steps of 5. A bowed rib is an arc of a circle
that curves downward. It's as long as the straight rib, and its tip is as far from the shaft. Bow is
how much of the slope is gone where it leaves the hub, so it does nothing at a slope of 0°. To
measure a frame, match "Tip to tip" with Slope, and then "Mid-rib gap" with Bow.

- The cloth runs straight and level from rib to rib, and a template is that cloth laid flat. Each
  side is as long as a rib, and it's as wide as the gap between two ribs all the way down.
- From straight above, the sewn canopy shows the pattern on the Lines tab. Every line of a template
  is within 0.2 mm of its true place, and a pale piece's letter is inside it.
- The cutting line follows the curve at the allowance's distance, and is cut square above the hub.
- Every template has three notches on each side, at each quarter of the rib's length, unless it has
  no allowance. With those matched, a split diamond meets itself across every seam, in one color.
- At 0%, a template is the plain triangle that it always was, apart from its notches.
- The twirl shows the dome, and nothing behind the dome shows through it.
- Bow is part of the frame, so it's saved, linked and undone with it, and the patterns leave it
  alone. It changes no diamond, nudge, ink, caption or color key.
- A link or a saved design that has no bow opens with 0%. A link whose bow the slider can't give is
  refused, like any other bad link.

It's proved that the patterns and "Surprise me" leave the frame alone (starters.stet), that there
are six notches, or none with no allowance (`Gore.notches`), and that curving a piece keeps its ink
(`lay_flat`). Every length and place is only tested. For generated frames and the most extreme ones,
the sides, the pattern's lines, the cutting line and the notches are compared with a slow model that
walks down a rib (gore.tests). The dome is only tested too.

- A curve is drawn as short straight steps, and the twirl's dome as up to 13 flat bands to a wedge.
- A notch is square to the stitching. With no allowance, the guide doesn't mention notches.
- Past the hub and the hem, the cutting line runs straight on, in the direction that the side ends in.
- A pale piece's letter is where the piece's middle is when it's seen from above.
- An earlier design names its bow even at a slope of 0°.

## Touch-ups

On the Print tab, clicking or tapping a piece of the picked wedge's template moves it on to the next
ink: A, B, C, D, E, and then A again. From the keyboard, Tab past the wedges, go to a piece with the
arrow keys, and press Enter or Space. A click in the allowance or on bare paper does nothing.

- A tap changes the piece that the finger landed on, at any zoom. A pinch or a swipe changes none.
- A touch-up changes only color. With none, the pattern and the templates are just as they were.
- It stays with its diamond, even when a nudge moves that diamond by a side. Very rarely, changing
  Fineness does that, and REVIEWS.md has an example.
- It shows wherever the pattern does. The color key counts it under its new ink, and lists an ink
  that only touch-ups use as "Touch-ups".
- A piece that's clicked round to the ink that it would have anyway is no longer a touch-up.
- "Clear touch-ups" removes them all, and is only there when there are some.
- They're saved and linked with the design. Each click is one step for Undo, and so is clearing. Old
  links and designs have none.
- They keep their inks when the coloring, the palette, the frame, the allowance or Fineness changes.
  One that ends up beyond the hem comes back when there's room.
- Sliding any lines, changing the directions, choosing a pattern or "Surprise me" clears them, in
  the same step for Undo. The page then says how many it cleared, and that Undo brings them back.
  For a drag it says so once, as you let go. It says nothing if none were cleared, or for "Clear
  touch-ups" or Redo.
- A design can have 100. One more is refused, with a message that says why.

This much is proved:

- Touching up a diamond moves it on by one ink, and it's no longer a touch-up once it's back at its
  usual ink (touch_ups.stet).
- A touch-up changes no outline, and no other diamond's ink (`paint`).
- Only a 101st is refused. No design has more than 100, or two on one diamond.
- Changing the lines, choosing a pattern or "Surprise me" clears them (`Design.with_lines`,
  starters.stet).

Finding the piece that was clicked, the color key, the earlier designs' pictures and the news that
touch-ups were cleared are only tested. So is keeping a touch-up on its diamond when anything
else changes.

Where the ticket was silent:

- A touch-up belongs to the whole diamond, which is known by the two lines that cross to make it. One
  that's split by a seam changes on both wedges, and counts once.
- On a shared template only the picked wedge changes, so it gets its own, which takes more pages. A
  template's name has room for two lines and then scrolls, so that the picture stays still.
- A touch-up stays one under a coloring that would give it the same ink anyway.
- Those beyond the hem count toward the 100, and "Clear touch-ups" removes them too. With 100, each of
  them can still be changed.
- Lines that are dragged back to where they began, without letting go, keep their touch-ups. So does
  choosing the directions that are already chosen. Choosing the same pattern again clears them.
- An earlier design's picture widens from the middle as far as it must to show every touch-up.
- A link with 100 is about 4 KB long. One with more, or with two on one diamond, is refused.

## Sliders and scrolling

Scrolling never changes the design. A finger moves a slider only by tapping it, or by dragging it
sideways. Until it has done one or the other, only the knob follows it, and that goes back if the
controls scroll. A finger that lands while they're scrolling, or that stops their glide, isn't a
tap. The picture of the lines doesn't scroll at all, so a swipe there drags a line.

This is only tested, on every slider of every tab, with Chromium's emulated touch screen. It hasn't
been tried on a real phone.

## Earlier designs

Opening a link, changing it or picking an earlier design never loses a design of yours.

- When a change to a link's design replaces your own, yours goes at the top of the list. Just looking
  at a link adds nothing, and neither does ordinary editing. A link's design is still the link's if
  it happens to be the same as yours.
- Picking an entry makes it yours again, exactly as you left it, in one step for Undo. The design that
  was yours goes on the list. A link that you were only looking at doesn't.
- A design that's listed already keeps its place. The one that the page first opens with isn't listed.
- An entry leaves only by its Remove button, once you confirm. Undo never changes the list. Redo lists
  the design that it replaces again, if you've removed that since.
- While Remove is asking its question, the browser's own Print gives no templates. Answer it first.
- The list outlasts a reload, is the same in every tab, and is no part of a link. If the browser has
  no room for it, the page says so, and doesn't save over your design until there's room.

This much is proved:

- Looking at a link leaves your design alone. If changing the link's design or picking an earlier one
  replaces yours, yours is set aside for the list (draft.stet).
- Adding a design puts it at the top, unless it's listed already or is the opening design. Removing
  one takes out just that one. Neither loses or reorders the others (earlier.stet).
- The Remove button removes nothing until you've confirmed (app.stet).

It's only tested that a design that's set aside does get listed and comes back the same, that Remove
takes the entry that you chose, that nothing else takes one off, and that other tabs keep up. One
test fills Chromium's storage until a design fits and the list doesn't.

## What the brief left open

- Three lines "meet" if the third passes within a ten-millionth of a gap of the crossing. That
  includes a margin of five sides past the ribs' tips, so a meeting may be out of sight. A nudge
  goes in steps of 0.01% of a gap, and your own offsets are kept, so it goes away when the lines no
  longer meet.
- All the families that meet are nudged together, which in tests takes 5 steps at most. If 50 didn't
  part them, they'd be nudged one at a time, which always works but may spoil the symmetry.
- A star is a ring of diamonds that all meet at their sharp corners. A diamond that's in two goes
  with the one that has more points. Where two colored ribbons cross, the one nearer the hub wins.
- Ribbons that are equally far from the hub share an ink when the spacing colors both, even if that
  leaves some inks unused. Symmetry matters more when it spins, and saved designs must keep their
  colors. The spacing may color one and leave its twin as background.
- The symmetry in the caption is that of the diamonds. Ribbons' colors may have less.
- On a sloping frame each wedge is stretched toward its hem, so that the diamonds look true from
  above.
- Wedges that are alike are printed once, and the template names them all.
- A pale piece under 9 mm² has no letter, even if it's touched up, because a smaller letter can't be
  read.
- Each sheet's name is repeated inside its frame, to outlast trimming. It may lie over the pattern,
  but hides no letter, on paper or in the preview. If a letter is in its corner, it moves along the
  top and then down. With no room anywhere, it's drawn faintly beneath the letters, though no design
  has been found that needs this. It's only tested.
- Opening a link doesn't replace your saved design until you change something, and undoing that
  change puts yours back.

## The code

It's all in site/src. The rules have no vars or views, and go in this order: grid, nudge (with its
last resort in parting), diamonds, shapes, canopy, coloring, touch_ups, wedges, gore, templates,
sheets and sheet_names. A rib's curve is in arc, and the twirl's bands are in dome. The design
that's open and the earlier ones are in studio.stet, with their rules in draft and earlier. The
views start from app.stet.

The longer proofs have files of their own, which share the geometry in sites.stet. That diamonds
don't overlap is in overlap. That they leave no gaps goes through extents, search, nearness and
gaps. That a nudge is always found rests on leeway, which has the build try every three directions.

It uses Stet's look, tabs, toasts, dialog, shortcuts, icons, extra/undo and extra/zoomable. The twirl
isn't in a zoomable, since dragging there spins it. Nor is the template, since a double click there
moves a piece on by two inks. There's no table or menu, and no list to put in order, so it has no use
for those parts.
