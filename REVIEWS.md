# Reviews

## 2027-01-09, at 0328967

**Tried,** with a mouse in the built page in Chromium: the ticket's cases 1, 4, 5, 6 and 8; resizing to both limits and back, with Undo, Redo, reloads and links; the jewel box in two tabs; links that are cut short or break a proved rule; a gem with 38 holes (1.5 s a press); and several window sizes. Through `stet eval`, 3,000 generated gems were shrunk as far as they go, and at each size could be cut and had a link that read back the same. Thousands of small polygons, bars and circles were drawn with up to 1.5 units of shake, and some were compared with the program before the ticket (f74eab2).

Resizing, saving and the proved rules held. All four bugs are in simplifying small shapes. Each input below was seen in the page, and is one stroke that ends back at its first point, unless it's tapped.

### Bugs, worst first

1. **A slim shape or hole keeps every shake.**
   - Input: a bar 300 by 14, drawn (350,500), (400,499), (450,501), (500,499), (550,501), (600,499), (650,500), (650,514), (600,515), (550,513), (500,515), (450,513), (400,515), (350,514).
   - Right: 4 edges. Each side is within 1 unit of straight, and the ticket says that it becomes one edge "however small a shape or a hole is". README.md only excuses a shape that's "hardly wider than a shake".
   - Did: 16 edges. With a shake every 20 units it has 34, as a gem or as a hole such as a cat's mouth, and with one every 10 it has 63, which is over half of the 120 allowed. Of 100 bars with a random shake of 1 unit, 87 got about 50 edges or more at 10 wide, and 49 at 13 wide.

2. **A drawn corner is lost at the end of a short side, and the next side is tilted.** This is new with the ticket.
   - Input: a bar 300 by 20. Go from (350,500) to (650,500) in steps of 20, with the points between at y = 499, 501, 499 and so on. Go to (650,520), and back to (350,520) in steps of 20, at y = 521, 519, 521 and so on.
   - Right: the box (350,500) to (650,520). SPEC.md says that simplifying keeps the deliberate corners. These are right angles, and are over README.md's 12 units apart. The earlier program kept all four.
   - Did: the parallelogram (350,500), (650,505), (650,520), (350,515). Of 100 bars of 300 by 18 with a random shake of 1 unit, 72 had a corner over 4 units from any of the gem's, where none did before.
   - It needs no shake. (400,400), (490,400), (500,410), (500,490), (490,500), (400,500) loses (490,400) and (500,490), and gets (493.3,403.3) and (496.7,493.3) in their place.

3. **A small circle can come out plainly angular.** This is new with the ticket too.
   - Input: a circle of radius 30 that wavers by 1.5 units. Take a point at each 10° of an angle a, at 30 + 1.5 cos 5a from (500,500), rounded to whole units.
   - Right: a round gem. The ticket says that "small circles should still look round", and README.md that they keep 12 edges or more. The earlier program gave it 20.
   - Did: 8 edges that look like a pentagon, with four of them 36 or 37 units long. Radius 40 gives 9 edges, where it gave 21. With a random smooth waver of 1.5 units, 14 of 600 circles of radius 30 to 40 had under 12 edges, where none had under 15 before.

4. **A short side that's exactly straight becomes two edges.**
   - Input: draw (350,500), (650,500), (650,518), (350,518). Or tap out (400,400), (490,400), (500,410), (500,490), (490,500), (400,500).
   - Right: 4 edges, and 6. By the ticket, each straight side is one edge, and there's no shake here to be taken for a corner.
   - Did: 6 edges, with corners at (350,509) and (650,509), and 8 edges, with corners at (493.3,403.3) and (496.7,493.3). Each extra edge has its own facets. The drawn bar does this at every width tried from 10 to 24, and not at 26.

### For the owner to decide

- **Should a hole near the rim stop Smaller?** Tap out the box (300,300) to (700,700), with the hole (470,315) to (530,375). The second press is refused with the gem still 320 wide, as the gap would be 9.6 units. That keeps the 10-unit rule, and README.md says so. But a pendant's hole is usually near its rim, and the ticket doesn't list this refusal.
- **Should small shapes with many sides get one edge a side?** README.md names this gap, and the ticket allows none. With a shake of 1 unit, an octagon 72 across had extra edges in 98 of 100 drawings, and a shape with twelve sides, 160 across, in 90.
- **Should a link that's cut short be noticed?** Take the last 11, 22, 32 or 43 characters off the heart's link, and it opens with no warning as a gem of 19, 18, 17 or 16 edges. The other 40 lengths that were tried are reported as unreadable.
- **Should a refusal show beside the buttons?** In a window of 1024 by 768, 1100 by 900 or 844 by 390, the buttons are on the first screen and the caption isn't. So a refused press seems to do nothing.
- **Should each move of a slider be its own step?** Set Tiers to 4, and later Flat top to 80%. One Undo takes back both, and neither Undo nor Redo reaches the gem in between.

## 2027-01-09, at 3a2c428

The code is as it was for the review above, so its four bugs stand. This one looked elsewhere.

**Tried,** in the built page in Chromium: Back and Forward round a link; touch on a phone, upright and sideways; the keys after a button has gone or been turned off; strokes that leave the tray; double clicks; removing kept gems and putting them back; a jewel box of 18 gems with 120 corners each; the PNG and SVG of a slim, a tiny and a tray-filling gem; and long scribbles. The drawn facets of 40 generated gems with holes were checked against both rules for facets. Through a native caller that isn't committed: 3,900 wavering flowers, letters, stars and the like, begun anywhere, that stop short or run past; 5,000 regular or pegged outlines, many with holes, in random cuts; and 3,700 narrow waists.

The proved rules held, and every one of those outlines was cut. Each bug below was seen in the page.

### Bugs, worst first

1. **After Back from a link, a reload swaps your gem for the link's.**
   - Input: tap out the box (300,300) to (700,700). In the same tab, open `/?gem=emerald.step.2.45.AExLQAAmJaAAehIAAHoSAAAehIAAehIA`. Press the browser's Back, which shows the box again, and reload.
   - Right: the box. README.md says that "what's on the tray outlasts a reload".
   - Did: the emerald triangle, with no warning and with Undo off. An unfinished sketch is lost in the same way. The one way to get the box back was Forward and then Undo, which needs the browser to have kept that page. With Chromium's back-forward cache off, Back itself shows the triangle, and the box is gone for good.

2. **A long to-and-fro scribble freezes the page, for up to a minute and a half.**
   - Input: shade a square in one stroke, 100 times across and back. That's (200,300), (800,303), (200,306) and so on, down to (200,900). Press Close shape.
   - Right: a gem or a refusal in a few seconds. A line that goes 30 times round a circle of radius 300 is half as long, and is cut in 0.7 s.
   - Did: nothing answered for 96 s, and then there was a gem of 51 edges. Shading the same square 50 times took 39 s, and 30 times took 10 s. With smooth turns and a wavering hand, 100 times took 41 s to be refused. A circle that's drawn and then colored in with as many took 14 s as the pen lifted.

3. **A waist of under 60% doesn't always pinch off.**
   - Input: tap out (400,564), (339,634), (239,576), (184,654), (118,622), (66,567), (155,496), (68,425), (130,383), (197,340), (242,353), (320,359), (400,436), (550,436), (550,300), (950,300), (950,700), (550,700), (550,564). Set Flat top to 75% or 80%.
   - Right: a top on each side. The waist is 128 wide, and the smaller side holds a circle 224 wide at (270,468), so that's 57%. README.md says that one of at most 60% "always pinches off".
   - Did: "1 top", which runs through the waist. It's rare, and only seen near the limit: 22 of 1,200 waists of about 60% beside an uneven side did this, and 1 of 2,500 of about 57%.

### For the owner to decide

- **Should the page work on a small phone that's held sideways?** At 667 by 375 the tray is 635 pixels tall, so the whole of it is never in view, and Smaller and Larger are over two screens down. A swipe on the tray draws, so once it fills the screen, only the 16-pixel margins scroll the page. It's the same at 640 by 360.
- **Should a double click on the ring just close the shape?** Its first click cuts the gem. Its second begins a new sketch, which dims that gem until it's discarded.
