# The Never-Repeating Parasol

Slide families of crossing lines, and every crossing grows a diamond. The diamonds lock into a
Penrose-style canopy, which you can color, twirl and print as wedges to trace onto fabric.

- **Lines.** Choose 5, 7 or 9 directions, or a pattern to start from. Drag a line or a slider to
  slide one family. "All together" keeps the pattern symmetric. Point at a diamond to see its lines.
- **Colors.** Color by shape, ribbon or star, from a palette or with your own colors.
- **Twirl.** Watch it spin or flick it, and see the rings that it melts into at speed.
- **Print.** Enter your frame's measurements. Each wedge prints at its real size, with a seam
  allowance, on A4 or Letter sheets to tape together. The wedges also download as one SVG file.

The design is kept in your browser. The buttons in the corner undo, redo and copy a link to it.

    stet run --watch    # serves it at http://127.0.0.1:8080
    stet prove          # proves the claims
    stet test           # runs the tests, some of them in Chromium
    stet release        # writes the site to site/dist

It's written in Stet, and needs Node 22.15 or later to build. Stet's pages are experimental, and
this one has only been tried in Chromium.

## The rules that it keeps

The lines and the diamonds' corners are worked out in whole numbers, with each direction rounded to
a billionth. The proofs are about those numbers, and about calls that return. Trimming, cutting and
drawing use floats, and are only tested.

| Rule | Proved | Only tested |
|-|-|-|
| Each crossing makes exactly one diamond. | Each crossing within a set distance of the hub has one diamond, and there are no others (`lay_diamonds`). | That this distance takes in the whole canopy. |
| Diamonds don't overlap. | Any two have a straight line between them, whatever the offsets (overlap.stet). | That they still don't once they're trimmed for drawing. |
| Diamonds leave no gaps. | | Their areas add up to the canopy's, and each side is shared, away from the edge. |
| If three lines meet, they're nudged, and the page says so. | No diamond is laid while three lines meet. There's a nudge if and only if some met, and it's at most 0.5% of a gap (`settle`). | Which families are nudged, the message, and that a nudge is always found. The lines are checked on every call, and it gives up after 50 tries. In tests it takes 5 at most. |
| A tile that's split between wedges keeps its color. | Every piece has its tile's color, on the wedge and when that's laid flat (`cut`, `lay_flat`). | Where the pieces lie, that colors match across each seam, and which wedges can share a template. |
| There's no repeating block. | | For one pattern in each of 5, 7 and 9 directions, no shift of up to about 8 sides lands it on itself. |

The choice of colors, the measurements, the sheets, the twirl, saving, links and Undo are only
tested. Page tests read the drawings and figures back. Pages of a PDF were counted by hand, on A4
and Letter, but no template has been through a real printer or been sewn.

## What the brief left open

- Three lines "meet" if the third passes within a ten-millionth of a gap of the crossing. That
  includes a margin just past the hem. A nudge is 0.01% of a gap, and your own offsets are kept, so
  it goes away when the lines no longer meet.
- A star is a ring of diamonds that all meet at their sharp corners. A diamond that's in two goes
  with the one that has more points. Where two colored ribbons cross, the one nearer the hub wins.
- The symmetry in the caption is that of the diamonds. Ribbons' colors may have less.
- The canopy is a low pyramid with straight ribs, and not a curved dome. On a sloping frame each
  wedge is stretched toward its hem, so that the diamonds look true from above.
- Wedges that are alike are printed once, and the template names them all.
- Opening a link doesn't replace your saved design until you change something.

## The code

It's all in site/src. The rules have no vars or views, and go in this order: grid, nudge, diamonds
(with its proof in overlap), shapes, canopy, coloring, wedges, templates and sheets. The design
that's open is in studio.stet, and the views start from app.stet.

It uses Stet's look, tabs, toasts, shortcuts, icons, extra/undo and extra/zoomable. The twirl isn't
in a zoomable, since dragging there spins it. There's no table, dialog or menu, so it has no use
for those parts.
