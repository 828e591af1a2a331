# Reviews

## 2027-01-09, at 0328967

**Tried,** with a mouse in the built page in Chromium: the ticket's cases 1, 4, 5, 6 and 8; resizing to both limits and back, with Undo, Redo, reloads and links; the jewel box in two tabs; links that are cut short or break a proved rule; a gem with 38 holes (1.5 s a press); and several window sizes. Through `stet eval`, 3,000 generated gems were shrunk as far as they go, and at each size could be cut and had a link that read back the same. Thousands of small polygons, bars and circles were drawn with up to 1.5 units of shake, and some were compared with the program before the ticket (f74eab2).

Resizing, saving and the proved rules held. All four bugs are in simplifying small shapes. Each input below was seen in the page, and is one stroke that ends back at its first point, unless it's tapped.

### Bugs, worst first

1. **A slim shape or hole keeps every shake.**
   - Input: a bar 300 by 14, drawn (350,500), (400,499), (450,501), (500,499), (550,501), (600,499), (650,500), (650,514), (600,515), (550,513), (500,515), (450,513), (400,515), (350,514).
   - Right: 4 edges. Each side is within 1 unit of straight, and the ticket says that it becomes one edge "however small a shape or a hole is". README.md only excuses a shape that's "hardly wider than a shake".
   - Did: 16 edges. With a shake every 20 units it has 34, as a gem or as a hole such as a cat's mouth, and with one every 10 it has 63, which is over half of the 120 allowed. Of 100 bars with a random shake of 1 unit, 87 got about 50 edges or more at 10 wide, and 49 at 13 wide.

2. **A drawn corner is lost at the end of a short side, and the next side is tilted.** This is new with the ticket.
   - Input: a bar 300 by 20. Go from (350,500) to (650,500) in steps of 20, with the points between at y = 499, 501, 499 and so on. Go to (650,520), and back to (350,520) in steps of 20, at y = 521, 519, 521 and so on.
   - Right: the box (350,500) to (650,520). SPEC.md says that simplifying keeps the deliberate corners. These are right angles, and are over README.md's 12 units apart. The earlier program kept all four.
   - Did: the parallelogram (350,500), (650,505), (650,520), (350,515). Of 100 bars of 300 by 18 with a random shake of 1 unit, 72 had a corner over 4 units from any of the gem's, where none did before.
   - It needs no shake. (400,400), (490,400), (500,410), (500,490), (490,500), (400,500) loses (490,400) and (500,490), and gets (493.3,403.3) and (496.7,493.3) in their place.

3. **A small circle can come out plainly angular.** This is new with the ticket too.
   - Input: a circle of radius 30 that wavers by 1.5 units. Take a point at each 10° of an angle a, at 30 + 1.5 cos 5a from (500,500), rounded to whole units.
   - Right: a round gem. The ticket says that "small circles should still look round", and README.md that they keep 12 edges or more. The earlier program gave it 20.
   - Did: 8 edges that look like a pentagon, with four of them 36 or 37 units long. Radius 40 gives 9 edges, where it gave 21. With a random smooth waver of 1.5 units, 14 of 600 circles of radius 30 to 40 had under 12 edges, where none had under 15 before.

4. **A short side that's exactly straight becomes two edges.**
   - Input: draw (350,500), (650,500), (650,518), (350,518). Or tap out (400,400), (490,400), (500,410), (500,490), (490,500), (400,500).
   - Right: 4 edges, and 6. By the ticket, each straight side is one edge, and there's no shake here to be taken for a corner.
   - Did: 6 edges, with corners at (350,509) and (650,509), and 8 edges, with corners at (493.3,403.3) and (496.7,493.3). Each extra edge has its own facets. The drawn bar does this at every width tried from 10 to 24, and not at 26.

### For the owner to decide

- **Should a hole near the rim stop Smaller?** Tap out the box (300,300) to (700,700), with the hole (470,315) to (530,375). The second press is refused with the gem still 320 wide, as the gap would be 9.6 units. That keeps the 10-unit rule, and README.md says so. But a pendant's hole is usually near its rim, and the ticket doesn't list this refusal.
- **Should small shapes with many sides get one edge a side?** README.md names this gap, and the ticket allows none. With a shake of 1 unit, an octagon 72 across had extra edges in 98 of 100 drawings, and a shape with twelve sides, 160 across, in 90.
- **Should a link that's cut short be noticed?** Take the last 11, 22, 32 or 43 characters off the heart's link, and it opens with no warning as a gem of 19, 18, 17 or 16 edges. The other 40 lengths that were tried are reported as unreadable.
- **Should a refusal show beside the buttons?** In a window of 1024 by 768, 1100 by 900 or 844 by 390, the buttons are on the first screen and the caption isn't. So a refused press seems to do nothing.
- **Should each move of a slider be its own step?** Set Tiers to 4, and later Flat top to 80%. One Undo takes back both, and neither Undo nor Redo reaches the gem in between.
