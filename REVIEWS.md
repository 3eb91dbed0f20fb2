# Reviews

## 2027-01-09, at dd98b50

One small bug, and no lost design or wrong template. A place on a template is in millimeters, to the
right of its middle line and then below the hub.

### The bug: on a phone, a tap inside a little piece can recolor its neighbor

- **Input.** A touch screen of 390 by 800, zoomed in five times, as by a pinch. Choose Penrose, with 8
  ribs of 48 cm, a slope of 30°, no bow and an allowance of 10 mm. On wedge 1, tap the C piece at the
  hem whose corners are (46, 452.9), (72.1, 450.5) and (71.6, 452.9). It's about 50 by 5 pixels there.
- **Right answer.** That piece becomes D, and no other changes. README.md says that a tap moves a
  piece on to the next ink, and the ticket's first example is "an awkward little one".
- **What it did.** None of 40 taps, spread over the inside of the piece, changed it. 29 did nothing,
  and 11 turned the large piece above it, at 43, 444, to D. Likewise, a tap on the middle of the B
  piece at -122.1, 349 turns the E diamond at -107, 344 to A, zoomed or not.
- This was Chromium's emulated touch screen, and not a real phone.

### For the owner to decide

- **May Fineness move a touch-up?** The ticket says that one never jumps, and README.md allows for a
  rare shift. It does happen. From the opening design, choose 7 directions at 29, 46, 48, 3, 61, 78 and
  84%, Fineness 18, and color by shape. On wedge 5, click three times at 37, 168, to make it E. At
  Fineness 19 it would be at 35, 159. But the page announces a nudge, and the diamond moves a whole
  side, to 37, 135, where the seam splits it with wedge 4. It's back at 18. In a separate model, going
  from 13 to 20 moved an inner diamond in 23 of 1.2 million random designs with 7 or 9 directions, and
  in none of 600,000 with 5.
- **Should a touched-up scrap have a letter?** A pale piece under 9 mm² has none, so only its tint
  would show a touch-up, and a black-and-white print would lose it. That's 3 of the 97 pieces on the
  bug's wedge, and 41 of 117 on one wedge of a 10 cm frame with 18 ribs at Fineness 20.
- **Should Rib length take "60.50", "48,5" or "53.34"?** Each is refused with just "This isn't valid."
  If the next click is on Print or Download, that goes ahead at the old length.

### What was tried, on the built page in Chromium

- 45 generated designs, with extreme frames and lines that meet. Each of 359 mouse clicks moved the
  right piece on. At 87,000 places the templates had the ink that's seen from above, with no gap or
  overlap. Each side was as long as a rib, and the color key added up.
- Touch-ups from two tabs in turn, Undo and Redo by keys, and replacing a touched-up design by a link
  and picking it again after a reload. It came back exactly. Full storage gives a warning.
- Eleven odd or broken links, none of which lost a design. Saved text that's cut short opens as a new
  design with no warning, and the old text is kept in storage.
- The largest frames at Fineness 20. Their PDFs had the 289 and 166 pages promised, in under 4
  seconds, and each download held the touched-up template.
- 400 random steps, with no panic. Outside the browser, the arrow keys' rule reached every piece of 852
  templates of the six patterns.

## 2027-01-09, a second review, at 0ded165

Two bugs, neither in the pattern or its geometry. This review looked where the first didn't: at
scrolling by touch, the browser's history and settings, the printed pages and the colorings.

### Bug 1: on a phone, scrolling the controls changes the design

- **Input.** A touch screen of 390 by 800, with the opening design. On the Print tab, swipe straight up
  by 150 pixels to scroll toward the Print button. Start on Slope's track, three quarters of the way
  along it and clear of its knob.
- **Right answer.** The controls scroll, and the frame stays as it was measured. The swipe has no
  sideways movement, and Print and Download can't be reached without scrolling.
- **What it did.** The controls scrolled, and Slope went from 20° to 27° and was saved, with no
  message. Each wedge is then 23.1 cm from tip to tip, and not 24.4, so the canopy would be 13 cm too
  small round the hem. The template looks much the same, and the button still says "Print 9 pages". A
  second swipe, from Allowance, took that from 10 mm to 2. Of 15 swipes spread over the middle of the
  controls, all scrolled and 5 changed the frame.
- **It loses touch-ups too.** Touch up a piece, go to Lines, and scroll by a swipe that starts on
  Family 2's track. That went from 20% to 59%, and the touch-up was cleared. Undo takes a swipe back,
  but only if she notices. After a reload the touch-up was gone for good.
- This was Chromium's emulated touch screen, and not a real phone. A bare slider on an empty page does
  the same there.

### Bug 2, a small one: printing while Remove asks its question gives blank pages

- **Input.** Choose Dahlia, open a link to the opening design, and move Fineness to 10. Press Remove on
  the earlier design. Before answering, use the browser's own Print, here to a PDF.
- **Right answer.** The guide and 8 sheets, as the browser's Print gives at any other time. At the
  least, no run of empty pages.
- **What it did.** It gave 9 pages. The first has only "Remove this earlier design?" with its text and
  buttons, and the other 8 are blank. Printing is right again once the question is closed.

### For the owner to decide

- **Should the page say when it clears touch-ups?** The ticket asks for the clearing, but it's silent
  and easy to set off. A click on the picture of the lines that slips by one pixel does it. Undo also
  stops after 200 steps, which README.md doesn't say, and each press of an arrow key is a step. Take
  "All together" by the keys from 20% to 99%, to 0% and up to 23%, and Undo can't bring them back.
- **May a sheet's name hide a letter?** README.md lets it lie over the pattern. Choose Dahlia, with 8
  ribs of 60 cm, a slope of 30°, a bow of 60% and the pale finish. On sheet B2 of "Wedges 2 and 6", the
  name covers all but the feet of the A at -86, 230, so the piece is known only by its faint tint. A
  letter was under a name in 2 of 18 printouts, and in none on the opening frame.
- **Do tied ribbons share an ink only when both are colored?** README.md says that ribbons equally far
  from the hub share one. With five families at 50%, color by ribbon, and leave only family 1 on. At
  the usual spacing of 1 in 3, the ribbon just below the hub is A and its twin just above is
  background. Saved designs must keep their colors, so it may be the sentence that should change.

### What was tried, on the built page in Chromium

- 150 generated designs, in all three colorings, against a separate model that uses plain
  trigonometry. All 108,255 tiles had the model's outline and ink. The page told of a nudge in just
  the 36 whose lines met, and none met afterward. A design's worst twirl ring was typically 7 of 255
  from the true average in one channel, and 53 at most.
- Back and Forward around an edited link, with the browser's page cache on and off, and a tab that was
  frozen while another made changes. No saved design was lost. Blocked storage gives a warning.
- Printing from Lines, Twirl and Print, in dark mode, in high contrast, with large type and from a
  phone. The page counts were right, and the bar measured 5 cm in the plain, dark and phone PDFs. In
  dark high contrast, with backgrounds on, the pages have black margins. On screen in high contrast,
  the palettes that aren't chosen show no colors.
- The letters of the six patterns on three frames. Each lay mostly on its own ink. One download was
  parsed, and is well-formed XML.
- A list of 300 earlier designs, all of which could be scrolled to, in large type too. On the largest
  frames the twirl kept 60 frames a second, and a slider's step took about 0.1 seconds at most.
- A line that's let go outside its picture, and Ctrl+Z after a click on the template, after "Clear
  touch-ups" and in Rib length. Each did what it should.
