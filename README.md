# Any Outline a Ruby

A web page that cuts any shape you draw into a faceted gem. Its ridges follow your outline, and its flashes follow your lamp. It's written in Stet, whose pages are experimental, and it has only been tried in Chromium.

    stet run --watch    # serves it, and prints its address
    stet test           # needs Node 22.15 or later, and Chromium
    stet test --scripts # also times long lines in the built page
    stet prove
    stet release        # writes the site to site/dist

## Using it

- **Draw** on the velvet, in one stroke or several, or tap out corners. The shape is cut when you come back to the ring, which marks one end of the line, or press Close shape. Escape discards a sketch. With a keyboard, Tab to the pen, move it with the arrow keys (Shift for small steps), and press Enter to tap. There are also six outlines to borrow.
- **Carry on from either end** of an unfinished line. The ink shows how a stroke will be joined if you lift the pen now:
  1. One that begins within 70 units of the ring, on a tray that's 1000 wide, and nearer to the ring than to the loose end, carries on from there. The ring moves to what was the loose end. But one that never goes over 70 units from the ring is just a last dash into it, and falls under 3.
  2. One that begins over 70 units from both ends, and finishes within 70 of the loose end and nearer to that than to the ring, is joined as though it had been drawn the other way.
  3. Any other stroke, any tie and every tap is joined straight to the loose end.
- **A line that's over 400,000 units long is too tangled,** which is 400 times across the tray. It's refused when it's closed, as a gem or as a hole. The caption says so, the gem stays, and Undo brings the sketch back.
- **Cut a hole** by pressing that button, which can be turned on whenever there's a gem and no sketch. The next shape that you close becomes a hole, and is drawn and simplified just as an outline is. A tap inside a hole, before anything is drawn, fills that hole in instead. Either turns the button off, and so do Discard, Escape and pressing it again. Without the button a new shape replaces the gem, holes and all, and a borrowed outline always does. A hole that isn't too tangled is refused for the first of these that applies:
  1. It's too small to cut, by the same measure as an outline.
  2. The rim and the holes would need over 120 corners in all.
  3. Once simplified, it isn't wholly in the stone, at least 10 units from the rim and from every other hole.
- **Smaller** makes the gem 4/5 as wide and tall, and **Larger** 5/4, about the middle of the upright box round the rim. Holes go with it, however fine they become, and the stone and the cut stay. Both can be pressed whenever there's a gem, no sketch, and Cut a hole is off, and each press is one step for Undo. A press that's refused changes nothing and makes no step, and the caption says why. That happens if:
  1. Larger would put a corner off the tray, or Smaller would leave the rim too small to cut.
  2. A hole would come within 10 units of the rim or of another hole.
  3. The gem would be too fine to cut at that size: it would be all speck, or the grid would close a hairline gap in it.
- **Undo** (Ctrl+Z) takes back any of the last thousand changes to the gem or the sketch, and **Redo** (Ctrl+Shift+Z) makes it again. So a sketch that was discarded or refused can be got back. A new change drops whatever could have been redone. Turning Cut a hole on is no step, and an unfinished hole comes back as a hole.
- **Drag the lamp,** or give it the focus and use the arrow keys. Until then it circles by itself, unless you've asked your device for less motion.
- **Choose** the stone, the style of cut, the number of tiers and the width of the flat top.
- **Save** the gem in the jewel box, which lives in your browser, or as a PNG, an SVG or a link. Holes go with the gem, and a link whose holes break rule 2 or 3 is reported as unreadable.
- **The tray fits the window.** From 740 by 600 up, the whole tray, the caption and its buttons are on the first screen. In a shorter window, such as a sideways phone, the tray stays put and the rest scrolls by it. On an upright phone there's room to scroll above and below it. The reason for a refusal stays in sight, wherever the page is scrolled to.
- **A reload** shows the gem and the sketch that were on the tray, and **Back** and **Forward** show what you left on that page, whether or not the browser kept it. Undo's steps don't outlast a reload, and a gem that isn't saved goes when its tab is closed. A link opens over the tray that was last in view, and Undo brings that back. The limits are:
  - If the tab's storage fills up, the other pages' trays are dropped to make room for the one in view.
  - A browser without the Navigation API has one tray for the whole tab. There, Back only brings back a page that the browser has kept.

## The rules that it keeps

The proofs are about what comes out when a drawing, a cut or a press is accepted. It's only tested that good ones are accepted, that a refusal gives the right reason, and that the buttons, Undo, a reload, Back and a link hand over the right gem and sketch.

**The facets cover the outline without gaps or overlaps, and every inner edge belongs to exactly two facets.** This is checked on every cut, in whole numbers, and the check is proved sound. It's proved that:

- No gem breaks either rule. Each point is either inside the rim and in just one facet or hole, or outside it and in none. The points are those of a grid with ten million steps across the tray, and a point is inside a polygon that winds round it.
- Every gem has at least one flat top. That too is checked on every cut.
- Neither a rim nor a hole ever crosses, touches or retraces itself, even between the grid's points, and the test for that never finds a crossing that isn't there.

These are only tested:

- That a cut which passes is found. It's tried up to thirteen times, with changes too slight to see. In a trial of 96,000 lines that were tapped on pegs, and so often retraced themselves, one was found for each that was big enough to cut. Of over 20,000 generated stones with holes, one needed the last try. If none passed, the page would say so and draw no gem.
- That the page draws those facets. Tests read back every facet of eleven gems from the tray and from the SVG file, and of five from the jewel box, and check both rules again. The page rounds corners to a ten-thousandth of the tray's width.
- That the PNG shows the gem that's on the tray. Tests read the pixels of three saved files. A square ruby has to be in the right place, and glow on velvet, and a frame's hole has to be in the right place, and show velvet. A lopsided emerald has to match the tray's colors, within 2 levels in 255, at over 500 places that are clear of any edge, and to have each glint and a white line along each side of each facet. The width and strength of those lines, and the exact color of the glow, aren't compared.

**Every hole is wholly in the stone, at least 10 units from the rim and from any other, and no facet covers any of it.** It's proved that:

- No hole is under 10 units from the rim or from another hole, even between the grid's points. A gap of exactly 10 is enough.
- The rim and the holes have at most 120 corners in all.
- No point of a hole is outside the rim, in another hole or in a facet. That's part of the check on every cut.
- Cutting a hole adds the sketch's own outline as a hole, and filling one takes away a hole that the tap is inside. Neither moves the rim or another hole.

These are only tested:

- That a hole's edges get the rim's tiers and style, that a top which runs right round a hole is one facet, and that no shard is drawn in a hole.
- That a gem with no holes is as it was before there were any. Ten gems' SVG files are held to fingerprints from then.

**Resizing keeps the shape, and a refused press leaves the gem exactly as it was.** It's proved that:

- A press that's carried out leaves the same corners and holes, in the same order. Each corner is 4/5 or 5/4 as far from the middle of the rim's box, to within 0.0001 units across and down, and that middle doesn't move at all. The stone and the cut don't change.
- Smaller never leaves a rim with under 2,500 square units. After either press, every corner is on the tray, and the holes keep their 10 units.
- A refused press changes neither the gem nor what can be undone or redone.

These are only tested:

- That rounding doesn't add up to a hundredth of a unit over many presses. A gem that fills the tray is made smaller 13 times, which is as far as it goes, and then larger again. Smaller undoes Larger exactly.
- That the buttons are off when they should be, that a press is one step for Undo, and that a resized gem is saved.

**Where a narrow waist pinches off, each side gets its own top.** This is only tested. A waist that's at most 60% as wide as its smaller side always pinches off, even if the tops then have to be narrower than was asked. A broader one does if the edges reach it first. Beside a hole, two parts pinch off when every way between them is narrow. A speck that's under a two-thousandth of the tray across gets no top, and a linked outline that's all speck isn't cut.

A side is as wide as the largest circle that fits in it, which the cut finds to within a tenth of a unit by rolling a circle right round the stone's edges. A waist is at least as wide as the circle that can slide straight from one side to the other, so a slim star has none. Where none can slide straight, as is usual beside a hole, a way past a sharp corner can count as narrower than it is. Exactly 60% is tested on dumbbells, of many sizes and at many angles, on a bar with a hole, and beside hundreds of ragged sides. Generated outlines, with and without holes, and scribbles are held to a slow model, which only counts a waist that's narrow with some 11 units to spare. Where a sharp neck that's nearly as narrow is close by a waist, the stone can pinch off at that neck instead. Beads that are drawn by a shaky hand have to get one top each.

**Simplifying keeps the deliberate corners, and a shape that's only tapped out, and doesn't meet itself, gains none.** A corner is a turn of 35° or more, measured over 2% of the tray's width on each side, or as far as the next corner. In a shape or a hole of any size, a straight side of over 12 units between two corners keeps both, and gets none in between. Of two that are nearer, only the sharper may count.

Only part of this is proved: once the page has found a corner on the silhouette, which is the outside of the drawing, that corner stays. Finding the corners is only tested, and so is that tapping adds none. Generated bars, bevels, steps, notches, stairs, teeth, blunt ends, spikes and dents, with sides from 12.1 units, always get exactly their corners if they're drawn without a shake. A shake can't always be told from a corner, and the limits are:

- With a shake of 1 unit, a side of 14 or more between right angles keeps its corners to within 2 units. Between turns of 45°, one is lost or is over 4 units out in about one drawing in 100. If the side is barely 12, that's about one in 10, and with a shake of 1.5 units it's a third or more.
- A tooth that's under 6.5 units tall, and has a short side on each hand, is taken for a shake if it's one of a run, or if the line shakes or curves elsewhere.
- A corner that's rounded to a radius of about 8 to 25 units looks like a bevel with a shake, and can be cut as one.
- The pen drops a place that's within 2.5 units of the one before, so a slow hand's corner can be that far out.
- A tap that's within 0.002 units of another edge counts as meeting it.

A drawing goes through these steps:

| Step | Proved | Only tested |
|-|-|-|
| Joining a stroke | The line so far is kept whole, one way round or the other, and so are its taps. The line comes within 2.5 units of every point of the stroke. | Which end it's joined to, which way round, and that nothing else is added. |
| Joining the ends | No tap that's on the line is lost. | Drawn corners are kept, even a point that two passes go round. |
| Walking round the outside | Nothing. | No corner on the outside is lost. |
| Opening waists, and dropping curls | What's left never meets itself, which is checked on every drawing. Opening a waist keeps every tap, and every corner that was found on the line, but for one at the point where the two loops meet. | Finding those corners and that point, and handing them to this step. Only curls, holes and retraced lines are dropped. |
| Straightening | Every corner that was found on the silhouette, and every tap that lies on it, is a corner of the outline. The outline has no corner that's off the silhouette. | Finding the corners, putting each at its tip, and making one edge of each straight side. |

From end to end, generated tests tap out jagged outlines and figures of eight, and draw stars, combs, blocks and an L. The shaky L has been run with all 65,536 of its seeds, and always has just its six corners. Stars, a triangle and a heart are also drawn in up to six strokes, each begun at either end of the line.

**However small a shape or a hole is, a side that's drawn within 1.5 units of straight becomes one edge.** This is only tested, and doesn't always hold. A shape of up to 100,000 square units is simplified by its size, as a larger one is, and then the edges along each straight run are joined. In the tests, six figures are drawn at nine sizes with that much shake, and have to get one edge a side, and small circles have to keep 12 edges or more. Larger shapes are held to fingerprints from before there was such a step. The limits are:

- A side is allowed half a unit more for the pointer's rounding, and its first and last 5 units aren't counted, as its corners may have been found that far off. So a side that's smoothly bowed by up to 6 units can become one edge too.
- Whatever is found as a corner stays. In about one of 1,000 of those drawings, a shake was taken for a corner or moved one too far, and left an extra edge. A tight zigzag at the full 1.5 units does that in about one drawing in ten.
- Short sides that meet gently can't be told from a small circle, and then staying round comes first. A shaky octagon that's under about 110 units across can get extra edges, and so can a larger shape with more sides.
- A shape that's hardly wider than a shake keeps its shakes, if joining its edges would cost a third of its area. A bar of up to about 11 units wide can keep them all too.
- A circle of up to about 90 units across that wavers smoothly can lose its roundness, and look like a pentagon.

**A line that stops short is joined straight to its beginning, and nothing is trimmed from it.** So a corner is kept even where the drawing begins or ends. Here and below, a line's beginning is the ring, wherever that now is. Such a line closes by itself only if it ends within 70 units of the ring. Otherwise it waits for another stroke or for Close shape, however near it is to another part of the line. A line that has run past its beginning closes, and loses its overshoot. This is only tested.

**However long or tangled a line is, closing it gives a gem or a refusal within 5 seconds.** This is only tested. site/test/long_lines.js closes 14 lines in the built page, as gems and as holes. They're shaded, spiraled, braided and scribbled, and most are nearly as long as a line may be. Each takes about a second or less, and the slowest that was found took under 3. That leaves out the browser's time to paint the ink, which runs to seconds if tens of thousands of points are crowded into a few pixels.

The light, the controls, the layout, Undo and saving are only tested.

## Choices that the brief left open

- **Stopped short, or ran past?** A line that comes back and goes over its beginning again, the same way and within 30 units, has run past. Where it only goes by within 70 units of the ring, or its last fifth crosses or touches its first fifth, the dashed line decides. If following that from the end into the beginning takes more than a U-turn, the line has run past. Every other line has stopped short.
  - On a very long line, only the first and last 1,500 points count as those fifths. One that's too tangled has come back if it ends within 70 units of the ring.
  - The limit is that an unfinished shape can look just like an overshoot. If you let go while heading away from the ring, just after passing it or crossing your first edge, the shape may be cut there without that last stretch. Keep the pen down until you're heading for the ring, or tap out that part.
  - That goes for each stroke of a shape, even if they all meet. A stroke from the ring that stays within 70 units of it counts as a last dash, so that can cut a shape early too. Undo takes back the whole of a stroke that closed a shape.
- A line that crosses itself is cut by its silhouette, so it never makes a hole. A figure of eight gets a waist, and an overshoot or a small curl is dropped. A curl is a loop that has no tap, is too small to be cut alone, and has under 4% of the area of the rest. A line that goes out and straight back holds no area, and goes even if it was tapped. A shake that carries one side of a sharp point across the other makes one, and so shortens the point.
- A corner or a tap that lands right on another part of the line gives way to the waist there, since an outline can't touch itself.
- A tap within 30 units of the ring counts as a tap on it. If a line that began with a tap runs past it, the tap stays, and the line ends where it came nearest.
- Where a line goes over its beginning again, the two passes are joined away from any corner, if they can be. Among narrow teeth, a second pass that strays by about half a tooth's width can still move a corner, or rarely cost one.
- A shape is refused if it has less area than a square a twentieth of the tray wide, or needs over 120 corners.
- A hole is simplified more coarsely if that keeps the gem within 120 corners, as an outline is, and is only refused if that isn't enough. Its deliberate corners always stay.
- Smaller doesn't bend the rule that a hole keeps 10 units from the rim and from any other, and it can't move a hole without changing the shape. So it's refused if a hole has a gap of under 12.5 units.
- While Cut a hole is on, the lamp stands back as it does for a sketch, so a hole can be drawn or filled under it. A tap right on a hole's edge isn't inside it.
- Undoing a hole's first stroke leaves the button on, so the next shape won't replace the gem. With nothing drawn, a reload turns it off, and so does an Undo or a Redo that changes the outline.
- A cleft that's sharper than 70° is blunted to a right angle as it moves in. Otherwise its tip would split a hand-drawn heart in two. A hole's sharp corner is a cleft too. Those of up to 80° are blunted as well in a stone where they'd otherwise close up a side before its waist.
- A link that's cut short at the end of a corner can open as a gem with fewer corners, and no warning.
- Two moves of the sliders, with no other change between them, are one step for Undo.
- The second click of a double click on the ring begins a new sketch, which Discard or Escape drops.
- A part that's too thin for all the tiers gets fewer.
- The light is stylized. Each facet is given a tilt, and a ray bends going in and bounces once off the underside. It doesn't bend coming out.

## The code

It's all in site/src. Only the last row has vars or views.

| Job | Files, in the order that they're used |
|-|-|
| From a drawing to an outline | sketch, silhouette, untangle, corners, short_sides, simplify, steady, outline |
| From one size to another | resize |
| From an outline to facets | front and ring (the straight skeleton), ridges, circles, tiers, pattern, gem |
| The proved checks | tiling, triangles, winding, meeting, clearance, and the lemmas in proofs/ |
| Light and color | optics, stone, picture, svg_file, png_file |
| Shared by those | grid, plane, cells, design, refusal, work (the steps for Undo), shapes |
| The page | app, bench, tray, pen, nib, lamp, replay, jewel, caption, controls, saving, sharing, tab_memory, jewel_box |

The page uses Stet's look, icons, shortcuts, toasts and extra/undo. Smaller and Larger change the gem itself and not the view of it, so they're plain buttons. It has no table, dialog, menu or tabs.
