# Reviews

## 2027-01-09, at dd98b50

One small bug, and no lost design or wrong template. A place on a template is in millimeters, to the
right of its middle line and then below the hub.

### The bug: on a phone, a tap inside a little piece can recolor its neighbor

- **Input.** A touch screen of 390 by 800, zoomed in five times, as by a pinch. Choose Penrose, with 8
  ribs of 48 cm, a slope of 30°, no bow and an allowance of 10 mm. On wedge 1, tap the C piece at the
  hem whose corners are (46, 452.9), (72.1, 450.5) and (71.6, 452.9). It's about 50 by 5 pixels there.
- **Right answer.** That piece becomes D, and no other changes. README.md says that a tap moves a
  piece on to the next ink, and the ticket's first example is "an awkward little one".
- **What it did.** None of 40 taps, spread over the inside of the piece, changed it. 29 did nothing,
  and 11 turned the large piece above it, at 43, 444, to D. Likewise, a tap on the middle of the B
  piece at -122.1, 349 turns the E diamond at -107, 344 to A, zoomed or not.
- This was Chromium's emulated touch screen, and not a real phone.

### For the owner to decide

- **May Fineness move a touch-up?** The ticket says that one never jumps, and README.md allows for a
  rare shift. It does happen. From the opening design, choose 7 directions at 29, 46, 48, 3, 61, 78 and
  84%, Fineness 18, and color by shape. On wedge 5, click three times at 37, 168, to make it E. At
  Fineness 19 it would be at 35, 159. But the page announces a nudge, and the diamond moves a whole
  side, to 37, 135, where the seam splits it with wedge 4. It's back at 18. In a separate model, going
  from 13 to 20 moved an inner diamond in 23 of 1.2 million random designs with 7 or 9 directions, and
  in none of 600,000 with 5.
- **Should a touched-up scrap have a letter?** A pale piece under 9 mm² has none, so only its tint
  would show a touch-up, and a black-and-white print would lose it. That's 3 of the 97 pieces on the
  bug's wedge, and 41 of 117 on one wedge of a 10 cm frame with 18 ribs at Fineness 20.
- **Should Rib length take "60.50", "48,5" or "53.34"?** Each is refused with just "This isn't valid."
  If the next click is on Print or Download, that goes ahead at the old length.

### What was tried, on the built page in Chromium

- 45 generated designs, with extreme frames and lines that meet. Each of 359 mouse clicks moved the
  right piece on. At 87,000 places the templates had the ink that's seen from above, with no gap or
  overlap. Each side was as long as a rib, and the color key added up.
- Touch-ups from two tabs in turn, Undo and Redo by keys, and replacing a touched-up design by a link
  and picking it again after a reload. It came back exactly. Full storage gives a warning.
- Eleven odd or broken links, none of which lost a design. Saved text that's cut short opens as a new
  design with no warning, and the old text is kept in storage.
- The largest frames at Fineness 20. Their PDFs had the 289 and 166 pages promised, in under 4
  seconds, and each download held the touched-up template.
- 400 random steps, with no panic. Outside the browser, the arrow keys' rule reached every piece of 852
  templates of the six patterns.
