# Museum of Every Picture

A web page that hangs all 2²⁵⁶ black-and-white pictures of sixteen by sixteen squares. Walk its rooms, zoom out through 44 levels to the whole building, or draw something at the front desk and be flown to where it has always hung.

    stet run --watch    # serves it at http://127.0.0.1:8080
    stet test --scripts # runs the tests, which need Chromium
    stet prove          # proves the claims
    stet release        # writes the site to site/dist

It's written in Stet, whose pages are experimental. It has been tried only in Chromium, and it needs Node 22.15 or later to build.

## Using it

- **Draw** on the pad, or pick a postcard, and press *Fly me to it* or *Walk me there*. *Take me anywhere* shows what nearly all of the museum is like.
- **Follow** the *Directions* with the arrow keys, or a line at a time by clicking the green mark, *Next* or N.
- **Walk** with the arrow keys, by dragging, or by clicking a frame, a room or a sign. The arrows still walk after you click a tab or the zoom bar's slider. But if you reach the tabs or the slider by the Tab key, the arrows work those. The pad and the address box keep their keys too.
- **A double click or tap** on the canvas leaves you where its first click put you, and on a frame it goes up close. Quick clicks on *Next* or a neighbor each count.
- **Zoom** with the wheel, a pinch, the zoom bar, or + and -. Wheeling out and back in never moves you while the pointer rests in your room. To go elsewhere, move the pointer there and wheel in. A district's sign shows the squares that all its pictures share, and is gray where they vary.
- **The guide** pins a rosette on the most orderly picture in your room. *This picture* has the scores and his top five.
- **His number** for a picture in your room shows before you step to it: by each neighbor in *This picture*, and in the tag under the pointer. It's the one that the picture's label gives, and looking at it never moves you. A picture in another room has no number, since he ranks only the current room.
- **Share** a picture by its link, since the page's address follows you from frame to frame. Until you first move it's the site's bare address, which opens at the cat but can't be pasted at the desk. Back undoes a flight.

## Directions

- **The destination** is set by *Walk me there*, which never moves you, and by any flight but a return to the last flight's start. It outlasts a reload in its own tab, and no link carries it. *Forget it* drops it.
- **The list, the count and the mark belong to where you stand.** The one exception is that during a flight to the destination, and until you next move, the list is the way you were flown, with no count.
- **The distance** is from where you stand, or from the flight's start while the list is the way you were flown. Otherwise there's none at the destination.
- **The list is the shortest that keeps these promises:** larger places come first, no line goes over seven places either way, each ends in the destination's own place of its level, and floors have no line. Shortest means the fewest presses, then the fewest lines, then larger places sooner.
- ***Show the way*** zooms to where the first line is walked: your room for a frame, your wing for a room, and otherwise one level above the place that it names. It never moves you.
- **The mark** outlines and names the first line's place whenever that level is showing, but not in a flight. If the place is out of sight or covered, an arrow at the edge points to it and names it. Neither hides a square of a picture or a sign.
- **Walking a whole line** shows the way for the next, or your room after the last. Walking by the arrow keys never changes the zoom, and no walking adds to Back's history.

## How it's laid out

The museum is one wall, 2¹²⁸ frames each way. A room has 8 by 4 frames, a floor has 4 rooms, a wing has 8 floors, and each larger district has 8 by 8 of the one before. An address is a count across and a count up. Each count is turned into its Gray code, and each of those 256 bits colors one square, from the middle outward.

It's written as 43 pairs such as `F6`, from the largest district down to the frame. The last pair but one is a room's letter and its floor's number.

## The rules, and how they're kept

These are proved, for every picture and address. The proofs cover how the answers are worked out. That the page starts from the right address, and shows each answer in the right spot and the right words, is only tested. So are the names of places, such as "Frame D2".

- **Every picture has exactly one address.** Turning either into the other and back loses nothing, and no picture hangs twice (hanging.stet).
- **Writing an address down loses nothing either.** Its 86 characters read back as the same address, and it has no other spelling. Its pairs say which districts, floor, room and frame it's in (notation.stet). Tidying what you paste, which comes first, is only tested.
- **An address colors the squares from the middle outward,** and in reading order where they're equally far (hanging.stet). An old link depends on that order. The rest of what keeps it working is only tested.
- **Neighboring frames differ by exactly one square.** That holds along a wall and up and down it, and through doorways and ceilings (hanging.stet).
- **Places have the sizes above, and an arrow key goes exactly one place:** a frame up close, a room when a floor or a wing is showing, and one of a district's parts beyond that. It keeps your spot in the place, and is refused only at the outer wall (level.stet, address.stet, directions.stet).
- **The directions lead to the picture, from anywhere.** For each line, zoom to where it's walked and press the arrows as often as it says. You never meet the outer wall, and each line ends in the district, room or frame that holds the picture. Larger places come first, no line goes over seven places either way, and floors have no line (directions.stet).
- **No list that keeps those promises is shorter.** None has fewer presses, or as many in fewer lines, or ties in both and has larger places sooner (directions.stet).
- **Each press that the first line asks for leaves fewer to go,** whether you go across first or up (directions.stet).
- ***Walk me there* and *Show the way* never move you.** Only part of this is proved: neither takes a step for you itself (wayfinding.stet), and that proof rests on Stet's experimental model of a page. That they set off nothing else that moves you, such as a change of the page's address, is only tested.
- **The guide ranks only the current room.** His ranking has each of its 32 pictures and no others. Higher scores come first, and those that tie are in reading order (guide.stet).
- **His number for a picture is the same before you step to it as after,** and just the pictures in your room have one. No. 1 goes to just those with the room's best score (guide.stet). That the other numbers are right, and that tied pictures share them, is only tested.
- **His score measures symmetry and smoothness.** Symmetry is the share of pairs of squares that match when the picture is folded in half, each way, and smoothness is the share of touching pairs that match. They count equally. Full symmetry goes to just the pictures that are their own mirror image both ways, and full smoothness to just those of one color. A picture that's better in one way and no worse in the other never comes later in his ranking (order.stet, guide.stet).
- **The squares picked for a district's sign are exactly those that all its pictures share** (hanging.stet).
- **These calculations always finish, and never crash:** turning a picture into an address and back, writing and reading one, finding where an arrow key leads, ranking a room and listing directions. The rest of the page has no such proof.

These are only tested.

- **A link that has been shared keeps opening at the same picture.** rules/hanging.tests has the whole addresses of eight pictures, which between them pin every square. They were worked out apart from the page's code, and must never change.
- The percents that are shown.
- That the numbers by the neighbors and under the pointer follow the visitor, and that pointing never moves her. On a phone, a neighbor's number covers no picture.
- That a pasted address may be in lower case, have spaces or hyphens, or be a whole link.
- The distances and walking times. A picture is a meter wide.
- Positions, the camera, the flights, the keys and the pad, and that a tab's latest drawing is kept.
- That wheeling out and back in never moves her, for drawn addresses, windows, spots and distances (test/wheel.mjs).
- That a double click or tap moves her just once, at drawn spots and speeds.
- That the caption and a click keep to her level during a step, at six levels.
- That after the browser resets its graphics, the halls come back by themselves, with every picture and sign, and nothing else changes (test/graphics_reset.mjs). The graphics card is an emulated one.
- That the arrow keys walk after a pointer has pressed a tab, the slider or a button.
- What sets, keeps and drops the destination, that the list, the count and the mark follow the visitor, and that *Next*, N and a click walk a whole line.
- That the mark is off every square and its name is in sight, for generated windows, zooms and drags.
- That a room's pictures are clear of the caption and the zoom bar, in forty sizes of window, and that what you ask for is scrolled into sight, in four.
- That the page gives the rules the right address. Page tests walk a list of directions by the keys, and follow the guide into other rooms. After each event in any page test, the figures and the rosette have to belong to the visitor's room (visit.stet).
- All that's shown. Page tests read back the figures in the panel and, from the canvas, pictures in the visitor's room and in others, signs at six levels and in flight, the marks and the pin. The images that signs are drawn from are checked at every level. The tag under the pointer is checked as text before it's painted, and after that only by comparing one tag's pixels with another's.

The letters and numbers on the walls, and the name on the mark, are checked as text and positions, before they're painted. The people, the furniture and the pin's label have only been looked at.

At run time, Stet checks each index, sum and conversion that it hasn't proved safe. None of the proved rules rests on such a check.

## Choices that the brief left open

- The page opens in the cat's room, and the front desk is always at hand.
- The pointer can't break off a flight from the desk or a link, but *Skip the flight* lands it, and Escape lands any flight. A long one takes about ten seconds, and shows streaks in place of the districts, which would strobe. A click on the streaks does nothing. If the device asks for reduced motion, the camera jumps.
- On landing, *Skip the flight* becomes *Show me*. So a click that's just too late for it takes her to the guide's pick, and ends the list of the way she was flown.
- A flight that's asked for in midair starts from the earlier one's end, though she never saw it. That's what "where you set out" and *Go to the start* then mean.
- Up close, the visitor strolls along with a drag. Further out she stays where she is, unless you click a place, use the arrow keys, or zoom by the bar or a key while she's out of sight.
- Wheeling or pinching in to a room or a frame brings her along once she's out of sight. But after the wheel has gone out from a spot of her room, it leaves her where she is however far it comes back in, until the pointer moves or something else moves the view.
- In a step the camera draws back, but the caption keeps to the level that she's walking at, and a click picks the same kind of place as at rest. That goes for an arrow key, a neighbor and a click on a frame. If the camera draws back so far that the mark's name has no room, as in a run of steps, the mark is hidden until it returns. If she steps during a long zoom, a click does nothing until the camera is near.
- A mouse is in the same spot within 8 pixels, and a finger or a pen within 24. A click on the canvas is part of a double one if it's in the same spot as the last that counted, and within half a second of it. So steady clicking still gets her somewhere. Up close, one click on her own frame steps back, and a double one ends up close again.
- A reload keeps the last flight's start too, so one Back still keeps the destination. It doesn't keep the list of the way she was flown. A return doesn't count as the last flight, so Forward after it sets the destination again. A second Back, to an earlier flight's start, makes that place the destination.
- Only Back, Forward, a link and *Go to the start* can be a return. Asking the desk for the picture at the last flight's start isn't one, so it sets the destination.
- *Fly me to it* sets no destination if she's already there, since there's no flight.
- A place counts as out of sight or covered when its middle is off the canvas, or under the caption or the zoom bar. The mark's name and its arrow lie in a gap between two rows of pictures or signs, so they're small on a small screen. While a zoom fades one level into the next, they keep off the squares of the level that the caption names.
- In a narrow window, *Next* and a copy of the first line stay at the foot of the window while *Directions* is open.
- A screen reader hears a neighbor's number in its button's name, as "Step right, No. 8". A frame's tag slides in from the canvas's side, so that its number isn't cut short. The frame that has the green mark has no tag, so the pointer shows no number there. At the closest zoom, the tags of the row below hers can be off the foot of the canvas.
- Only folding in half counts as symmetry, so a diagonal or a pinwheel gets no credit for its own kind.
- One kept drawing is enough. Each tab keeps one for a reload, and a new tab starts with the one that was changed last. So if two tabs are closed, only that one is kept. If one tab has visited twice, the visits share its drawing, so after Back to the first, a reload can swap in the second's.
- Undo doesn't outlast a reload. So a drawing that a postcard has replaced is lost at a reload.

## The code

The page is all in site/src. The scripts in test/ drive the built site in Chromium, for what a page test can't do.

| | |
|-|-|
| rules/ | Pictures, addresses, the guide and the directions. The claims are here, and the longer proofs are in rules/proofs/. |
| space/ | Positions, the camera, flights and where the mark goes. A position is an exact number of wings and a small offset, so it's as precise in the last room as in the first. |
| paint/ | The canvas. |
| views/ | The markup and its styles. |
| visit, pointing, trips, wayfinding, desk, links, commands | The page's state, and what changes it. |

The page uses Stet's look, icons, tabs, dialog, toasts and shortcuts, and extra/gestures and extra/undo. It leaves the gestures' own test for a double tap, which allows less than half a second. It leaves extra/zoomable, which is for a picture with edges that's zoomed by a float, where this one grows by 2¹²³ and is drawn afresh at each level. It leaves tooltips too, since what needs naming is inside the canvas.
