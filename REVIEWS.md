# Reviews

## 2027-01-09, at d2a77f7

A second review, of what the one below didn't try. It found one bug, which is rare and loses nothing. The code hasn't changed, so that review's bug still stands.

### The bug

**After the browser resets its graphics, the halls go dark, and then her room's frames are empty.** A browser does that when its graphics process or the driver restarts. Here it was forced, so how often a visitor would meet it wasn't measured.

- **Input:** Start Chromium with `--use-gl=angle --use-angle=swiftshader --enable-gpu --enable-gpu-rasterization --ignore-gpu-blocklist --enable-unsafe-swiftshader`, so that it accelerates the canvas as it would with a graphics card. Open the page at 1280 by 800, and send the DevTools command `Browser.crashGpuProcess`. Wait for the canvas's `contextrestored` event, and then press Left.
- **Right answer:** The room of cats is back once the canvas is, and at the latest after her step. SPEC.md hangs a picture at every address, and the rest of the page is still running.
- **What it did:** The halls were still blank 12 seconds later, with no message. After Left, the walls, the people and the rosette came back, but all 32 frames were plain brown, and so were those of the room below. The rings were round squares that weren't there. *Show me*, *My room*, and zooming in, or out to the wing and back, left them empty. A reload brought the pictures back, and so did a flight away and Back. The halls went blank in three runs of three.

### For the owner to decide

Each was seen, and may be what you want.

- **Wheeling all the way out and back in can lose her place, though the mouse never moves.** Rest the pointer on the cat (at 832, 188), wheel out as far as it goes, and wheel in to a room. She's 9 sextillion light-years from the cat, since the pin slides from under the pointer at the last level. Neither *My room* nor Back returns her, so a picture that she had strolled to is lost. It happened only with the pointer toward a side of the canvas, and not when she turned back at the annex.
- **A click that's just too late for *Skip the flight* takes her off her picture.** Fly to the boat, and click that button's spot a tenth of a second after landing. It has become *Show me*, so she goes to Frame A1, the panel says "You've wandered off", and the list of the way she was flown is gone. A double click there is harmless.
- **After a click on the zoom bar's slider, the arrow keys zoom and don't walk,** even after N, G or 0. The tests ask for that, but README.md says that the arrow keys never change the zoom, and the directions have her zoom and then press them.
- **A reload can swap the drawing when a tab has visited twice.** Pick the heart, leave the page, open it again in that tab, and pick the boat. Go Back to the first visit: the pad has the heart, and after a reload it has the boat.

### What was tried

The built site ran in headless Chromium on a real clock. Phones were window sizes and simulated touch. Nothing panicked.

- **The canvas, against a model that was written apart from the page's code:** 984 signs, at all 41 levels that show them, on screens of 0.75, 1, 1.25 and 1.5 pixels to the point. Every square agreed, as did the pictures read in four rooms, and 164 clicks on signs went to the right address. Drawings tapped on the pad in four windows flew to the model's addresses.
- **Gestures:** 240 at random with up to four fingers, some cancelled, fingers that meet and cross, and huge turns of the wheel. Double clicks and taps on buttons that give way to others did no harm, and quick clicks on *Next* and on a neighbor each counted.
- **Keys:** signs and digits from other layouts, Caps Lock, shortcuts and undo in the address box and the leaflet, a button that's disabled under the focus, and Back from a flight that began straight after a held key.
- **What's kept:** 260 undos, several tabs, a tab closed straight after a change, and spoiled values in storage.
- **The device:** high contrast, large fonts, windows from 280 to 3840 wide, and a phone that's frozen and turned in mid-flight. At 280 wide the guide's words are a line too tall for his bar. The script's memory didn't grow over 2,000 steps.

## 2027-01-09, at a4c194a

One small bug, in what a double click does. None was found in the addresses, the guide or the directions.

### The bug

**A double click on the green mark can leave her in the wrong place.** The window is 1280 by 800, without reduced motion.

- **Input:** Open the page, pick the heart, press *Walk me there*, and let the zoom end. Double-click the mark's green name, "Aeon C3".
- **Right answer:** She's in Aeon C3, with "37 lines, 220 presses to go", as after one click or a double click in the mark's middle. README.md says that clicking the mark walks a line, and she pointed at nothing else.
- **What it did:** It put her in Aeon C2, the one below, and zoomed in there. *Directions* says "38 lines, 221 presses to go" and "1 up to Aeon C3", and the heart is 24 quintillion light-years off where it had been 17. That happened with the clicks 0.08, 0.15, 0.25 and 0.4 seconds apart. Low inside the mark's outline, it happened at 0.15 and 0.25.
- **On the last line too:** Pick the cat, press Left, Left, Down and *Walk me there*, and double-click the name "Frame H4". She ends at Frame H3 with "1 up to Frame H4", and not at her picture.
- **And with no mark:** In the first case, press *Forget it*, and double-click the lower edge of Aeon C3's sign (at 355, 505). It opens Aeon C2, where one click opens C3.

### For the owner to decide

Each was seen, and may be what you want.

- **Some frames that she can point at show no number.** One in another room has none (README.md's open question), and nor has the one with the green mark, which is the one that she's about to step to. At the closest zoom, the tags of the row below hers are off the foot of the canvas.
- **A drawing can be lost.** Draw, click a postcard and reload: the drawing is gone, and *Undo* is off.
- **Going Back twice replaces the destination.** Fly to the heart and then the boat. One Back keeps the boat, but a second makes the cat the destination, so the way to the boat is gone.
- **A second flight in midair sets out from a place that she never saw.** Fly to the heart, and at once ask for the boat. The distance "from where you set out" and *Go to the start* both mean the heart, though she took off from the cat.
- **A click on a frame is lost just after a doorway.** Press Right at the cat. For half a second the caption says "Floor 6", and a click then picks a room, so she stays at Frame A4.
- **After a click on *Directions*, Left and Right change the panel's tab,** though that tab says to go to the mark with the arrow keys.

### What was tried

The built site ran in headless Chromium on a real clock. Phones were window sizes and simulated touch.

- **Against a model that was written apart from the page's code:** 40 addresses, at random, on the outer walls and where districts meet. Their pictures, scores, neighbors and numbers agreed, and so did 240 tags. Directions from them had the fewest presses and lines, and N walked each list to its end.
- **About 4,000 random steps,** with clicks, keys, drags, the wheel, Back, reloads and windows from 250 by 200 to 2560 by 300, many in mid-flight. There was no panic, and no stale number on the label or in a tag.
- **Odd addresses and links:** lower case, tabs, line breaks, no-break spaces, bad escapes, a query, a room that doesn't exist and 200,000 characters. Each was read rightly or refused with a message.
- **Doing things twice, and getting them back:** double clicks, Back and Forward over two flights, undo, and storage that's blocked. The longest flight took 10 seconds. When a key is held for over three seconds, the address bar trails her by up to half a second.
- **What the claims permit,** by three slips in a scratch copy: every number after No. 1 wrong, every place's name a row out, and *Walk me there* changing the page's address to the destination's. All 100 claims still proved, so those rules rest on the tests.
