# Any Outline a Ruby

This is a web page that cuts any shape you draw into a faceted gem. A heart, an initial or a lopsided cat becomes a jewel whose ridges follow your outline, and whose flashes follow a lamp that you can drag. You can keep the gem in your browser, or save it as a picture or a link.

## Run it

The page is written in Stet, whose pages are experimental, and it has only been tried in Chromium. You need Node 22.15 or later, and the tests need Chromium too.

    stet run --watch    # serves the page, and prints its address
    stet test           # runs the tests
    stet test --scripts # also times long lines in the built page
    stet prove          # proves the claims
    stet release        # writes the site to site/dist

## A few words

- The **tray** is the square of dark velvet that you draw on.
- A **unit** is a thousandth of the tray's width, whatever its size on the screen.
- A **sketch** is a line that you haven't finished. The **ring** is the small circle that marks its beginning, and its other end is the **loose end**.
- A gem's **outline** is made of straight edges. It's the **rim**, which is the outside, and any holes.
- **Tiers** are the rows of facets that slope up from the outline. A **top** is the flat facet that they lead up to, and a gem can have several.
- The **caption** is the line of text under the tray.

## Cut a first gem

Open the address that `stet run --watch` prints, and you'll see a ruby heart. Hold the mouse button down on the tray, away from the lamp, draw a loop back to the ring, and let go. Your loop is now a ruby. You can also click its corners one at a time, and then click the ring.

The keyboard gives the same gem every time. On a page that you've just opened:

1. Press Tab twice, which shows a pen in the middle of the tray, and press Enter to place a corner.
2. Press the right arrow 8 times, and then Enter.
3. Do the same with the down arrow, the left arrow and the up arrow, which brings you back to the ring.

You get a square ruby, and the caption says "4 edges · 25 facets · 1 top". Move the Tiers slider to 4, and it says "4 edges · 49 facets · 1 top". Drag the lamp to make it flash, and press Keep this gem to put it in the jewel box.

## What's proved, and what's only tested

A proof covers every input, and a test covers only those that it tries. The proofs are about what comes out when a drawing, a cut or a press is accepted. These things are proved:

- **The facets cover the outline without gaps or overlaps, every inner edge belongs to exactly two facets, and there's at least one top.** That's checked on every cut, in whole numbers, and the check is proved sound. Each point is either inside the rim and in just one facet or hole, or outside it and in none. The points are those of a grid with ten million steps across the tray, and a point is inside a polygon that winds round it.
- **Neither a rim nor a hole ever crosses, touches or retraces itself,** even between the grid's points. The test for that never finds a crossing that isn't there.
- **No gem has too many corners, or a hole that's too near the rim or another hole,** by the limits below, even between the grid's points. Cutting a hole adds the sketch's own outline, and filling one takes away a hole that the tap is inside. Neither moves the rim or another hole.
- **Resizing keeps the shape.** The same corners and holes are left in the same order, each corner is within 0.0001 units of its exact place across and down, and the middle doesn't move at all. The stone and the cut don't change, every corner stays on the tray, and Smaller never leaves a rim that's too small to cut. A refused press changes neither the gem nor what can be undone or redone.
- **Joining a stroke loses nothing.** The line so far is kept whole, with its taps, and it comes within 2.5 units of every point of the stroke. Joining the line's ends loses no tap.
- **Once a corner has been found, simplifying keeps it.** Opening a waist where a line crosses itself keeps every tap and every corner that was found, but for one at the crossing. What's left never meets itself, which is checked on every drawing. Each tap on it, and each corner that's found on it, is a corner of the outline, and the outline has no corner that's off it.

Everything else is only tested. In particular, it's only tested:

- That a stroke is joined to the right end, that a line is closed by the rules below, and that finding the outside of a line loses no corner.
- That the corners and crossings are found in the right places and handed on to those steps, that tapping adds no corner, and that a straight side becomes one edge.
- That good drawings are accepted in good time, that a refusal gives the right reason, and that a cut which passes the check is found.
- That each side of a narrow waist gets a top. Waists of exactly 60% are tried at many sizes and angles. Generated outlines are compared with a slow model, which only counts a waist that's narrow with some 11 units to spare.
- That the page and its files show the facets that were checked. A PNG's colors are compared with the tray's, but not the width and strength of its white lines, or the exact color of its glow.
- That the light, the controls, the layout, Undo, saving, reloads and links work.

Ten gems' SVG files, and the corners of 120 large shapes, are also held to recorded fingerprints. Those show a change to these examples, but not that they're right.

## The rules and limits

### Drawing and closing a line

You can draw in one stroke or several, tap out corners, or mix the two. A press that moves less than 12 units is a tap. With a keyboard, the arrow keys move the pen, Shift makes its steps small, and Enter taps. Discard or Escape drops a sketch. There are also six outlines to borrow.

**A stroke can carry on from either end.** The ink shows how it will be joined if you lift the pen now.

1. A stroke that begins within 70 units of the ring, and nearer to it than to the loose end, carries on from there. The ring moves to what was the loose end. But one that never goes over 70 units from the ring is just a last dash into it, which falls under 3, and can close a shape early.
2. A stroke that begins over 70 units from both ends, and finishes within 70 of the loose end and nearer to that than to the ring, is joined as though it had been drawn the other way.
3. Any other stroke, any tie and every tap is joined straight to the loose end.

**A line is closed when it comes back to the ring, or when you press Close shape.** A tap within 30 units of the ring counts as a tap on it. The second click of a double click there begins a new sketch.

**A line that has run past its beginning closes, and loses its overshoot.** It has run past if it comes back and goes over its beginning again, the same way and within 30 units. Where it only goes by within 70 units of the ring, or its last fifth crosses or touches its first fifth, the dashed line back to the ring decides. If following that from the end into the beginning takes more than a U-turn, the line has run past.

- On a very long line, only the first and last 1,500 points count as those fifths.
- The two passes are joined away from any corner, if they can be. Among narrow teeth, a second pass that strays by about half a tooth's width can still move a corner, or rarely cost one.
- If the line began with a tap, the tap stays, and the line ends where it came nearest.
- An unfinished shape can look just like an overshoot, at the end of any of its strokes. If you let go while heading away from the ring, just after passing it or crossing your first edge, the shape may be cut there without that last stretch. Keep the pen down until you're heading for the ring, or tap out that part.

**Every other line has stopped short. It's joined straight to its beginning, and nothing is trimmed,** so a corner is kept even where it begins or ends. It closes by itself only if it ends within 70 units of the ring, however near it is to another part of the line.

**A closed shape is refused for the first of these that applies.** The caption says why, the gem stays, and Undo brings the sketch back.

1. It's too tangled, as its line is over 400,000 units long. Such a line has come back if it ends within 70 units of the ring.
2. It's too small to cut, as it has under 2,500 square units, which is a square 50 units wide.
3. The rim and the holes would need over 120 corners in all. A shape is first simplified more coarsely if that's enough, though its deliberate corners always stay.
4. It's a hole that, once simplified, isn't wholly in the stone and at least 10 units from the rim and from every other hole. A gap of exactly 10 is enough.

Closing any line gives a gem or a refusal within 5 seconds. That leaves out the browser's time to paint the ink, which runs to seconds if tens of thousands of points are crowded into a few pixels.

### Lines that cross themselves

A line that crosses itself is cut by its outside, so it never makes a hole. A figure of eight gets a waist, and a curl is dropped. A curl is a loop that has no tap, is too small to be cut alone, and has under 4% of the area of the rest.

- A line that goes out and straight back holds no area, and goes even if it was tapped.
- A shake that carries one side of a sharp point across the other makes a curl, and so shortens the point.
- A corner or a tap that lands on another part of the line, or within 0.002 units of it, gives way to the waist there.

### Corners and sides

**Simplifying keeps the deliberate corners.** A corner is a tap, or a turn of 35° or more, measured over 20 units on each side or as far as the next corner. A shape that's only tapped out, and doesn't meet itself, gains none. In a shape or a hole of any size, a straight side of over 12 units between two corners keeps both, and gets none in between. Of two turns that are nearer, only the sharper may count.

A shake of the hand can't always be told from a corner, so there are limits:

- With a shake of 1 unit, a side of 14 or more between right angles keeps its corners to within 2 units. Between turns of 45°, one is lost or is over 4 units out in about one drawing in 100. If the side is barely 12, that's about one in 10, and with a shake of 1.5 units it's a third or more.
- A tooth that's under 6.5 units tall, and has a short side on each hand, is taken for a shake if it's one of a run, or if the line shakes or curves elsewhere.
- A corner that's rounded to a radius of about 8 to 25 units can be cut as a bevel.
- The pen drops a place that's within 2.5 units of the one before, so a slow hand's corner can be that far out.

**However small a shape or a hole is, a side that's drawn within 1.5 units of straight becomes one edge.** Every shape is simplified by its size, and in one of up to 100,000 square units, the edges along each straight run are then joined. A small circle stays round, with 12 edges or more. This has limits too:

- A side is allowed half a unit more for the pointer's rounding, and its first and last 5 units aren't counted. So a side that's smoothly bowed by up to 6 units can become one edge.
- With the full 1.5 units of shake, about one drawing in 1,000 gets an extra edge, and about one in ten does if the shake is a tight zigzag.
- Short sides that meet gently can't be told from a small circle, and then staying round comes first. A shaky octagon that's under about 110 units across can get extra edges, and so can a larger shape with more sides.
- A shape that's hardly wider than a shake keeps its shakes, if joining its edges would cost a third of its area. A bar of up to about 11 units wide can keep them all too.
- A circle of up to about 90 units across that wavers smoothly can look like a pentagon.

### Facets, tops and light

You choose the stone, the style of cut, the number of tiers and the width of the top. The edges then move inward together, and leave ridges where they meet. A part that's too thin for all the tiers gets fewer. A cut is tried up to thirteen times, with changes too slight to see. If none passes the check, the page says so and draws no gem. The page draws corners to the nearest tenth of a unit.

**Where a narrow waist pinches off, each side gets its own top.** A waist that's at most 60% as wide as its smaller side always pinches off, even if the tops then have to be narrower than was asked. A broader one does if the edges reach it first. Beside a hole, two parts pinch off when every way between them is narrow.

- A side is as wide as the largest circle that fits in it, which is found to within a tenth of a unit.
- A waist is at least as wide as the circle that can slide straight from one side to the other, so a slim star has none. Where none can slide straight, as is usual beside a hole, a way past a sharp corner can count as narrower than it is.
- Where a sharp neck that's nearly as narrow is close by a waist, the stone can pinch off at that neck instead.
- A speck that's under half a unit across gets no top, and a linked outline that's all speck isn't cut.
- A cleft that's sharper than 70°, such as a hole's sharp corner, is blunted to a right angle as it moves in. Otherwise its tip would split a hand-drawn heart in two. Those of up to 80° are blunted as well in a stone where they'd otherwise close up a side before its waist.

Drag the lamp, or give it the focus and use the arrow keys. Until then it circles by itself, unless you've asked your device for less motion. The light is stylized. Each facet is given a tilt, and a ray bends going in and bounces once off the underside, but doesn't bend coming out.

### Holes

Cut a hole can be turned on whenever there's a gem and no sketch. The next shape that you close becomes a hole, and is drawn and simplified just as a rim is. A tap inside a hole, before anything is drawn, fills that hole in instead. Either turns the button off, and so do Discard, Escape and pressing it again. Without the button a new shape replaces the gem, holes and all, and a borrowed outline always does.

- A tap right on a hole's edge isn't inside it.
- While the button is on, the lamp stands back as it does for a sketch, so a hole can be drawn or filled under it.
- A hole's edges get the rim's tiers and style, a top that runs right round a hole is one facet, and none of the gem's color is drawn in a hole.

### Smaller and Larger

Smaller makes the gem 4/5 as wide and tall, and Larger 5/4, about the middle of the upright box round the rim. Holes go with it, however fine they become. Both can be pressed whenever there's a gem, no sketch, and Cut a hole is off. Smaller undoes Larger exactly, and rounding doesn't add up to a hundredth of a unit over many presses. A press is refused, and the caption says why, in these cases:

1. Larger would put a corner off the tray, or Smaller would leave the rim too small to cut.
2. A hole would come too near the rim or another hole. So Smaller is refused if a hole has a gap of under 12.5 units.
3. The gem would be all speck at that size, or the grid would close a hairline gap in it.

### Undo and Redo

Undo (Ctrl+Z) takes back any of the last thousand changes to the gem or the sketch, even a discard, and Redo (Ctrl+Shift+Z) makes it again. A new change drops whatever could have been redone.

- The whole of a stroke that closed a shape is one step, and so is each press of Smaller or Larger that isn't refused.
- Moves of the two sliders, with no other change between them, are one step.
- Turning Cut a hole on is no step, and an unfinished hole comes back as a hole. Undoing a hole's first stroke leaves the button on. With nothing drawn, a reload turns it off, and so does an Undo or a Redo that changes the outline.

### Saving, links and reloads

You can keep a gem in the jewel box, which lives in your browser, or save it as a PNG, an SVG or a link. Its holes go with it. A link whose holes break the limits on corners or gaps is reported as unreadable. A link that's cut short at the end of a corner can open as a gem with fewer corners, and no warning.

A reload shows the gem and the sketch that were on the tray. Back and Forward show what you left on that page, whether or not the browser kept it. A link opens over the tray that was last in view, and Undo brings that back.

- Undo's steps don't outlast a reload, and a gem that isn't saved goes when its tab is closed.
- If the tab's storage fills up, the other pages' trays are dropped to make room for the one in view.
- A browser without the Navigation API has one tray for the whole tab. There, Back only brings back a page that the browser has kept.

### The window

From 740 by 600 pixels up, the whole tray, the caption and its buttons are on the first screen. In a shorter window, such as a sideways phone, the tray stays put and the rest scrolls by it. On an upright phone there's room to scroll above and below it. The reason for a refusal stays in sight, wherever the page is scrolled to.

## The code

It's all in site/src, and only the last row has vars or views. In the code, a `ring` is usually any closed chain of points, and only sketch.stet and seam.stet mean the mark on the tray.

| Job | Files, roughly in the order that they're used |
|-|-|
| Joining strokes and taps, and closing the line | sketch, seam |
| From a sketch to an outline | tracing (which takes the steps in turn), silhouette, untangle, outline |
| Telling a shake from a corner | shake (which says how these fit together), corners, short_sides, simplify, steady |
| From one size to another | resize |
| From an outline to facets | front and ring (the straight skeleton), ridges, circles, tiers, pattern, gem |
| The proved checks | tiling, triangles, winding, meeting, clearance, and the lemmas in proofs/ |
| Light and color | optics, stone, picture, svg_file, png_file |
| Shared by those | grid, plane, cells, design, refusal, work (the steps for Undo), shapes |
| The page | app, bench, tray, pen, nib, lamp, replay, jewel, caption, warning, controls, saving, sharing, tab_memory, jewel_box |

A file's tests are beside it, and their shared helpers are in helpers.tests. The tests that open the page are in app_tests/, which has a file for each subject.

The page uses Stet's look, icons, shortcuts, toasts and extra/undo. Smaller and Larger change the gem itself and not the view of it, so they're plain buttons. It has no table, dialog, menu or tabs.
