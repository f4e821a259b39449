# Reviews

## 2027-01-09, at a4c194a

One small bug, in what a double click does. None was found in the addresses, the guide or the directions.

### The bug

**A double click on the green mark can leave her in the wrong place.** The window is 1280 by 800, without reduced motion.

- **Input:** Open the page, pick the heart, press *Walk me there*, and let the zoom end. Double-click the mark's green name, "Aeon C3".
- **Right answer:** She's in Aeon C3, with "37 lines, 220 presses to go", as after one click or a double click in the mark's middle. README.md says that clicking the mark walks a line, and she pointed at nothing else.
- **What it did:** It put her in Aeon C2, the one below, and zoomed in there. *Directions* says "38 lines, 221 presses to go" and "1 up to Aeon C3", and the heart is 24 quintillion light-years off where it had been 17. That happened with the clicks 0.08, 0.15, 0.25 and 0.4 seconds apart. Low inside the mark's outline, it happened at 0.15 and 0.25.
- **On the last line too:** Pick the cat, press Left, Left, Down and *Walk me there*, and double-click the name "Frame H4". She ends at Frame H3 with "1 up to Frame H4", and not at her picture.
- **And with no mark:** In the first case, press *Forget it*, and double-click the lower edge of Aeon C3's sign (at 355, 505). It opens Aeon C2, where one click opens C3.

### For the owner to decide

Each was seen, and may be what you want.

- **Some frames that she can point at show no number.** One in another room has none (README.md's open question), and nor has the one with the green mark, which is the one that she's about to step to. At the closest zoom, the tags of the row below hers are off the foot of the canvas.
- **A drawing can be lost.** Draw, click a postcard and reload: the drawing is gone, and *Undo* is off.
- **Going Back twice replaces the destination.** Fly to the heart and then the boat. One Back keeps the boat, but a second makes the cat the destination, so the way to the boat is gone.
- **A second flight in midair sets out from a place that she never saw.** Fly to the heart, and at once ask for the boat. The distance "from where you set out" and *Go to the start* both mean the heart, though she took off from the cat.
- **A click on a frame is lost just after a doorway.** Press Right at the cat. For half a second the caption says "Floor 6", and a click then picks a room, so she stays at Frame A4.
- **After a click on *Directions*, Left and Right change the panel's tab,** though that tab says to go to the mark with the arrow keys.

### What was tried

The built site ran in headless Chromium on a real clock. Phones were window sizes and simulated touch.

- **Against a model that was written apart from the page's code:** 40 addresses, at random, on the outer walls and where districts meet. Their pictures, scores, neighbors and numbers agreed, and so did 240 tags. Directions from them had the fewest presses and lines, and N walked each list to its end.
- **About 4,000 random steps,** with clicks, keys, drags, the wheel, Back, reloads and windows from 250 by 200 to 2560 by 300, many in mid-flight. There was no panic, and no stale number on the label or in a tag.
- **Odd addresses and links:** lower case, tabs, line breaks, no-break spaces, bad escapes, a query, a room that doesn't exist and 200,000 characters. Each was read rightly or refused with a message.
- **Doing things twice, and getting them back:** double clicks, Back and Forward over two flights, undo, and storage that's blocked. The longest flight took 10 seconds. When a key is held for over three seconds, the address bar trails her by up to half a second.
- **What the claims permit,** by three slips in a scratch copy: every number after No. 1 wrong, every place's name a row out, and *Walk me there* changing the page's address to the destination's. All 100 claims still proved, so those rules rest on the tests.
