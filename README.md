# Museum of Every Picture

A web page that hangs all 2²⁵⁶ black-and-white pictures of sixteen by sixteen squares. Walk its rooms, zoom out through 44 levels to the whole building, or draw something at the front desk and be flown to where it has always hung.

    stet run --watch    # serves it at http://127.0.0.1:8080
    stet test           # runs the tests, which need Chromium
    stet prove          # proves the claims
    stet release        # writes the site to site/dist

It's written in Stet, whose pages are experimental. It has been tried only in Chromium, and it needs Node 22.15 or later to build.

## Using it

- **Draw** on the pad, or pick a postcard, and press *Fly me to it*. *Directions* lists the way, in case you'd rather walk. *Take me anywhere* shows what nearly all of the museum is like.
- **Walk** with the arrow keys, by dragging, or by clicking a frame, a room or a sign.
- **Zoom** with the wheel, a pinch, the zoom bar, or + and -. A district's sign shows the squares that all its pictures share, and is gray where they vary.
- **The guide** pins a rosette on the most orderly picture in your room. *This picture* has the scores and his top five.
- **Share** a picture by its link, since the page's address always has the one that you're at. Back undoes a flight.

## How it's laid out

The museum is one wall, 2¹²⁸ frames each way. A room has 8 by 4 frames, a floor has 4 rooms, a wing has 8 floors, and each larger district has 8 by 8 of the one before. An address is a count across and a count up. Each count is turned into its Gray code, and each of those 256 bits colors one square, from the middle outward.

It's written as 43 pairs such as `F6`, from the largest district down to the frame. The last pair but one is a room's letter and its floor's number.

## The rules, and how they're kept

These are proved, for every picture and address. The proofs are about calls that return, and the tests run those calls.

- **Every picture has exactly one address.** Turning either into the other and back loses nothing, and no picture hangs twice (rules/hanging.stet).
- **Writing an address down loses nothing either.** Its 86 characters read back as the same address, and, once a pasted one has been tidied, no other text does (rules/notation.stet).
- **Neighboring frames differ by exactly one square.** That holds along a wall and up and down it, and through doorways and ceilings. A step goes to the very next frame, and is refused only at the outer wall (rules/hanging.stet, rules/address.stet).
- **The guide ranks only the current room.** His ranking has each of its 32 pictures and no others, and no picture comes before one that has a higher score (rules/guide.stet).
- **A square that a sign counts as settled is the same in every picture behind that sign** (rules/hanging.stet).

These are only tested.

- **The score.** Symmetry is the share of squares that match when the picture is folded in half, each way, and smoothness is the share of touching squares that match. They count equally. Tied pictures share a place, and the rosette goes to the first of them from the top left.
- That a sign is gray only where its pictures really vary, and that places have the sizes above.
- Tidying a pasted address, which may be in lower case, have spaces or dashes, or be a whole link.
- That the directions lead to the picture, and the distances and walking times. A picture is a meter wide.
- The camera, the flights and the pad.
- All that's shown. Page tests read pictures, signs and marks back from the canvas, and figures from the panel. The people, the furniture and the tags on the canvas have only been looked at.

## Choices that the brief left open

- The page opens in the cat's room, and the front desk is always at hand.
- The pointer can't break off a flight to a picture, but *Skip the flight* or Escape lands it. A long one takes about ten seconds, and shows streaks in place of the districts, which would strobe. If the device asks for reduced motion, the camera jumps.
- Up close, the visitor strolls along with a drag. Further out she stays where she is, unless you click a place, use the arrow keys, or zoom by the bar or a key while she's out of sight.
- A drawing outlasts a reload, but not its tab.

## The code

It's all in site/src.

| | |
|-|-|
| rules/ | Pictures, addresses, the guide and the directions. The proofs are here. |
| space/ | Positions, the camera and flights. A position is an exact number of wings and a small offset, so it's as precise in the last room as in the first. |
| paint/ | The canvas. |
| views/ | The markup and its styles. |
| visit, pointing, trips, desk, links, commands | The page's state, and what changes it. |

The page uses Stet's look, icons, tabs, dialog, toasts and shortcuts, and extra/gestures and extra/undo. It leaves extra/zoomable, which is for a picture with edges that's zoomed by a float, where this one grows by 2¹²³ and is drawn afresh at each level. It leaves tooltips too, since what needs naming is inside the canvas.
