# Museum of Every Picture

This is a web page that hangs all 2²⁵⁶ black-and-white pictures of sixteen by sixteen squares. It's for getting a feel for how many that is. Nearly all of them look like static, but anything that you can draw is already on a wall. You can walk the rooms, zoom out through 44 levels to the whole building, or draw a picture and get directions to it.

## Run it, and find a picture

The museum is written in Stet, and needs Node 22.15 or later to build. Run this in the project's folder:

    stet run

1. Open http://127.0.0.1:8080. You're in Room C, in front of a picture of a cat.
2. At the *Front desk*, click the postcard of the heart, and press *Walk me there*.
3. *Directions* says "This is the way." and "38 lines, 222 presses to go". The first line is "1 left, 1 down to Aeon C3", and that place has a green mark.
4. Press the Left and Down arrow keys. It now says "37 lines, 220 presses to go".
5. Press *Next* for each of the other lines, or press *Fly me there*. When you arrive, it says "Here it is. It has always hung here."

You can also draw on the pad, or paste an address. *Take me anywhere* shows what nearly all of the museum is like.

## What's proved

These hold for every picture and address. The proofs cover how the answers are worked out, and not how the page shows them.

- **Every picture has exactly one address.** Turning either into the other and back loses nothing, and no picture hangs twice (hanging.stet).
- **Writing an address down loses nothing either.** Its 86 characters read back as the same address, and it has no other spelling. Its pairs say which districts, floor, room and frame it's in (notation.stet). Tidying what you paste, which comes first, is only tested.
- **An address colors the squares from the middle outward,** and in reading order where they're equally far (hanging.stet). An old link depends on that order.
- **Neighboring frames differ by exactly one square.** That holds along a wall and up and down it, and through doorways and ceilings (hanging.stet).
- **Places have the sizes given below, and an arrow key goes exactly one place:** a frame up close, a room when a floor or a wing is showing, and one of a district's parts beyond that. It keeps your spot in the place, and is refused only at the outer wall (level.stet, address.stet, directions.stet).
- **The directions lead to the picture, from anywhere.** For each line, zoom to where it's walked and press the arrows as often as it says. You never meet the outer wall (directions.stet).
- **The list keeps [its promises](#the-directions),** and no list that keeps them is shorter (directions.stet).
- **Each press that the first line asks for leaves fewer to go,** whether you go across first or up (directions.stet).
- ***Walk me there* and *Show the way* never move you.** Only part of this is proved: neither takes a step for you itself (wayfinding.stet), and that proof rests on Stet's experimental model of a page. That they set off nothing else that moves you, such as a change of the page's address, is only tested.
- **The guide, who points out orderly pictures, ranks only the current room.** His ranking has each of its 32 pictures and no others. Higher scores come first, and those that tie are in reading order (guide.stet).
- **His number for a picture is the same before you step to it as after,** and just the pictures in your room have one. No. 1 goes to just those with the room's best score (guide.stet). That the other numbers are right, and that tied pictures share them, is only tested.
- **His score measures symmetry and smoothness.** Symmetry is the share of pairs of squares that match when the picture is folded in half, each way, and smoothness is the share of touching pairs that match. They count equally. Full symmetry goes to just the pictures that are their own mirror image both ways, and full smoothness to just those of one color. A picture that's better in one way and no worse in the other never comes later in his ranking (order.stet, guide.stet).
- **The squares picked for a district's sign are exactly those that all its pictures share** (hanging.stet).
- **These calculations always finish, and never crash:** turning a picture into an address and back, writing and reading one, finding where an arrow key leads, ranking a room and listing directions. The rest of the page has no such proof.

At run time, Stet checks each index, sum and conversion that it hasn't proved safe. None of the proved rules rests on such a check.

## What's only tested

Nothing else is proved. The tests cover these things:

- A link that has been shared keeps opening at the same picture.
- The page gives the proved rules the right address, and shows each answer in the right spot and the right words. That includes the names of places, the percents, the distances and the walking times.
- The canvas shows the right pictures and signs, with the rosette, the rings, the green mark and the pin where they belong.
- The keys, clicks, drags, wheel, camera, flights, directions and pad follow the rules below.

The people, the furniture and the pin's label have only been looked at.

## The rules

### The building

The museum is one wall, 2¹²⁸ frames each way, and a picture is a meter wide. A room has 8 by 4 frames, a floor has 4 rooms, a wing has 8 floors, and each larger district has 8 by 8 of the one before. A district's sign shows the squares that all its pictures share, and is gray where they vary.

An address is a count across and a count up. Each count is turned into its Gray code, and each of those 256 bits colors one square, from the middle outward. An address is written as 43 pairs such as `F6`, from the largest district down to the frame. The last pair but one is a room's letter and its floor's number.

### The desk and links

- The page opens in the cat's room, and the front desk is always at hand.
- You can share a picture by its link, since the page's address follows you from frame to frame.
- An address that you paste may be in lower case, have spaces or hyphens, or be a whole link.
- Each tab keeps one drawing for a reload, and a new tab starts with the one that was changed last.

### Walking and zooming

- **Walk** with the arrow keys, by dragging, or by clicking a frame, a room or a sign. Walking by the arrow keys never changes the zoom, and no walking adds to Back's history.
- **The arrow keys** still walk after you click a tab, a button or the zoom bar's slider. If you reach the tabs or the slider by the Tab key, the arrows work those. The pad and the address box keep their keys too.
- **Zoom** with the wheel, a pinch, the zoom bar, or + and -.
- **A drag** takes you along when you're up close. Further out you stay where you are, unless you click a place, use the arrow keys, or zoom by the bar or a key while you're out of sight.
- **The wheel** or a pinch brings you along if it goes in to a room or a frame and leaves you out of sight. But once the wheel has gone out from a spot in your room, it never moves you, however far it comes back in. That lasts until the pointer leaves the spot, or something else moves the view.
- **A click** on your own frame goes up close, or steps back if you're already there.
- **A double click or tap** on the canvas leaves you where its first click put you. On any frame, even your own, it ends up close. A click is part of a double one if it's in the same spot as the last that counted, and within half a second of it, so steady clicking still gets you somewhere. Quick clicks on *Next* or on a neighbor each count.
- **The same spot** is within 8 pixels for a mouse, and within 24 for a finger or a pen.
- **In a step** the camera draws back, but the caption keeps to the level that you're walking at, and a click picks the same kind of place as at rest. That goes for an arrow key, a neighbor and a click on a frame. If you step during a long zoom, a click does nothing until the camera is near.
- **A fast move of the camera** shows streaks in place of the districts, which would strobe, and a click on the streaks does nothing. Escape lands any move. If your device asks for reduced motion, the camera jumps.

### The guide

- He pins a rosette on your room's most orderly picture. *This picture* has the scores and his top five.
- **His number** for a picture in your room is the one that its label gives. It shows before you step there, by each neighbor in *This picture* and in the tag under the pointer, and looking at it never moves you. A screen reader hears it in the neighbor's name, as "Step right, No. 8". A neighbor's number covers no picture, and a frame's tag slides in from the canvas's side so that its number isn't cut short. A picture in another room has no number, since he ranks only the current room.

### Flights and the destination

- **A flight** takes you to a picture from the desk, the directions or a link, and Back undoes it. A long one takes about ten seconds. The pointer can't break it off, but *Skip the flight* lands it. If you're already at the picture, there's no flight.
- **A return** is a flight to the last flight's start by Back, Forward, a link or *Go to the start*. Asking the desk for the picture that hangs there isn't one. A return doesn't count as the last flight.
- **The destination** is set by *Walk me there*, which never moves you, and by any flight but a return. So one Back keeps it, and Forward then sets it again. *Forget it* drops it. Both it and the last flight's start outlast a reload in their own tab, and no link carries them.

### The directions

- **Follow them** with the arrow keys, or walk a whole line by clicking the green mark, *Next* or N. That then shows the way for the next line, or your room after the last.
- **The list is the shortest that keeps these promises:** larger places come first, no line goes over seven places either way, each ends in the destination's own place of its level, and floors have no line. Shortest means the fewest presses, then the fewest lines, then larger places sooner.
- **The list, the count, the distance and the mark belong to where you stand,** so there's no distance at the destination. There's one exception. During a flight to the destination, and until you next move or reload, the list and the distance are those of the way you were flown, with no count.
- ***Show the way*** zooms to where the first line is walked: your room for a frame, your wing for a room, and otherwise one level above the place that it names. It never moves you.
- **The green mark** outlines and names the first line's place whenever that level is showing, but not in a flight. It's also hidden while the camera has drawn back so far that its name has no room, as in a run of steps.
- **An arrow** at the edge points to that place and names it, if the place's middle is off the canvas, or under the caption or the zoom bar.
- **Neither the mark nor its arrow hides a square** of a picture or a sign. While a zoom fades one level into the next, they keep off the squares of the level that the caption names.

### The window

- A room's pictures are clear of the caption and the zoom bar, and what you ask for is scrolled into sight.
- In a narrow window, *Next* and a copy of the first line stay at the foot of the window while *Directions* is open.
- After the browser resets its graphics, the halls come back by themselves, with every picture and sign, and nothing else changes.

## Limits that you may meet

- The museum has been tried only in Chromium.
- Until you first move, the page has the site's bare address, which opens at the cat but can't be pasted at the desk.
- On landing, *Skip the flight* becomes *Show me*. So a click that's just too late takes you to the guide's pick, and ends the list of the way you were flown.
- A flight that you ask for in midair starts from the earlier one's end, though you never saw it. That's what "where you set out" and *Go to the start* then mean.
- A second Back goes to an earlier flight's start, which isn't a return, so that place becomes the destination.
- The mark's name and its arrow lie in a gap between two rows of pictures or signs, so they're small on a small screen.
- The frame that has the green mark has no tag, so the pointer shows no number there. At the closest zoom, the tags of the row below yours can be off the foot of the canvas.
- Only folding in half counts as symmetry, so a diagonal or a pinwheel gets no credit for its own kind.
- If you close two tabs, only the drawing that was changed last is kept. If one tab has visited twice, the visits share its drawing, so after Back to the first, a reload can swap in the second's.
- Undo doesn't outlast a reload, so a drawing that a postcard has replaced is then lost.

## For programmers

    stet run --watch    # serves the page, and rebuilds it as you edit
    stet test --scripts # runs the tests, which need Chromium
    stet prove          # proves the claims
    stet release        # writes the site to site/dist

Stet's pages are experimental. The page is all in site/src.

| Where | What it has |
|-|-|
| rules/ | Pictures, addresses, the guide and the directions. The claims are here, and the longer proofs are in rules/proofs/. |
| space/ | Positions, the camera, its moves and where the mark goes. A position is an exact number of wings and a small offset, so it's as precise in the last room as in the first. |
| paint/ | The canvas. |
| views/ | The markup and its styles. |
| The files at the top | The page's state, and what changes it. Each begins by saying what it's for. |

In the code, a *place* is a frame, a room, a floor or a district, and a *leg* is a line of the directions. A *move* of the camera is a *step*, a *zoom* or a *flight*, and each follows a smooth path, which is its *glide*. space/move.stet says which level each part of the page goes by during a move.

The page uses Stet's look, icons, tabs, dialog, toasts and shortcuts, and extra/gestures and extra/undo. It leaves the gestures' own test for a double tap, which allows less than half a second. It leaves extra/zoomable, which is for a picture with edges that's zoomed by a float, where this one grows by 2¹²³ and is drawn afresh at each level. It leaves tooltips too, since what needs naming is inside the canvas.

### The tests

- A test is beside the file that it's about. helpers.tests has the shared gestures, and the tests' own measurements of the canvas. Keep those, the spec functions and the slow models apart from the code that they check.
- rules/hanging.tests has the whole addresses of eight pictures, which between them pin every square. They were worked out apart from the page's code, and must never change, since old links depend on them.
- Words on the canvas are checked as text before they're painted. After that, their pixels are only compared with others.
- The scripts in test/ drive the built site in Chromium, for what a page test can't do. They turn the wheel off the canvas's middle, and reset an emulated graphics card.
