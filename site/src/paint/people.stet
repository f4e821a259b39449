// The visitor, the guide and the passers-by. Each is painted with the origin between their feet.
import browser
import ../space/walker { Walker }
import ./colors { coral, gold }
import ./pen { Pen, block, disc, line, oval, polygon }

const ground = 121.5
const skins = ["#e9b995", "#b9805a", "#7c4f35"]

// She has her back to us, since she's looking at the wall.
pub fn paint_visitor(pen: Pen, walker: Walker) {
  standing_at(pen, walker.x, ground, () => {
    paint_body(pen, coral, walker.stride())
    disc(pen, "#3a2218", 0.0, -21.0, 3.0)
    oval(pen, "#3a2218", 0.3 * walker.stride(), -17.5, 1.2, 2.6)
    oval(pen, "#f6eedc", -0.5, -23.2, 3.5, 1.5)
  })
}

// His pointer is as long as it has to be to reach `target`, once he has got there.
pub fn paint_guide(pen: Pen, walker: Walker, target: (F64, F64)) {
  (target_x, target_y) = (target.0 - walker.x, target.1 - ground)
  standing_at(pen, walker.x, ground, () => {
    paint_body(pen, "#27407a", walker.stride())
    for button in 0..3 { disc(pen, gold, 0.0, -15.5 + 2.5 * F64(button), 0.4) }
    paint_guides_face(pen)
    if walker.x == walker.goal {
      hand = (4.5 * target_x.sign(), -21.0)
      line(pen, "#27407a", 1.6, [(2.6 * target_x.sign(), -16.5), hand])
      line(pen, "#f1e3c0", 0.45, [hand, (target_x, target_y)])
      disc(pen, skins[1], hand.0, hand.1, 0.9)
    }
  })
}

fn paint_guides_face(pen: Pen) {
  disc(pen, skins[1], 0.0, -21.0, 2.9)
  disc(pen, "#1d1620", -1.0, -21.2, 0.35)
  disc(pen, "#1d1620", 1.0, -21.2, 0.35)
  line(pen, "#f1ece2", 0.8, [(-1.5, -19.3), (0.0, -19.9), (1.5, -19.3)])
  polygon(pen, "#27407a", [(-2.9, -22.6), (-3.6, -25.2), (3.6, -25.2), (2.9, -22.6)])
  block(pen, gold, -2.9, -23.0, 5.8, 0.7)
}

// Up to two people, who are always in the same places in any one room.
pub fn paint_passers_by(pen: Pen, seed: Int) {
  for person in 0..seed % 3 {
    own_seed = seed / (1000 + 8999 * person)
    standing_at(pen, 40.0 + F64(own_seed % 176), ground - 1.0, () => {
      paint_body(pen, "hsl({own_seed % 360} 22% 52%)", 0.0)
      disc(pen, skins[own_seed % 3], 0.0, -20.6, 2.8)
      disc(pen, "hsl(28 30% {12 + own_seed % 5 * 14}%)", 0.0, -21.3, 2.9)
    })
  }
}

fn paint_body(pen: Pen, coat: Str, stride: F64) {
  oval(pen, "rgb(0 0 0 / 0.3)", 0.0, 0.0, 5.0, 1.0)
  line(pen, "#1d1620", 1.7, [(-1.3, -8.0), (-1.3 + 2.8 * stride, -0.6)])
  line(pen, "#1d1620", 1.7, [(1.3, -8.0), (1.3 - 2.8 * stride, -0.6)])
  outline = [(-2.3, -17.0), (2.3, -17.0), (3.4, -7.0), (-3.4, -7.0), (-2.3, -17.0)]
  polygon(pen, coat, outline)
  line(pen, coat, 1.6, outline)
}

fn standing_at(pen: Pen, x: F64, y: F64, paint: fn()) {
  pen.save()
  pen.translate(x, y)
  paint()
  pen.restore()
}
