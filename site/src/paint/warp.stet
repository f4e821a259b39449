// What's shown while the camera passes levels too fast to watch. The districts themselves would
// strobe, so there are streaks, and the sign of the district that the camera is in. On the way
// down, that settles square by square into the picture at the end of the glide. It's in pixels.
import browser
import math { tau }
import ../rules/hanging { is_settled, picture_at }
import ../rules/picture { side }
import ../space/camera { Camera }
import ../space/stage { Stage }
import ./colors { highlight_gold, ink, lip_gold, molding_gold, night, paper }
import ./pen { Pen, block, coin_toss, line }

const streak_count = 160
const golden_ratio = 1.618033988749895

pub fn paint_warp(pen: Pen, camera: Camera, stage: Stage) {
  block(pen, night, 0.0, 0.0, stage.width, stage.height)
  pen.save()
  pen.translate((stage.width / 2.0).round(), (stage.height / 2.0).round())
  for streak in 0..streak_count {
    paint_streak(pen, F64(streak), camera.zoom, stage.width.hypot(stage.height) / 2.0)
  }

  paint_sign(pen, camera, (stage.short_side() / 40.0).floor())
  pen.restore()
}

// A streak runs in toward the middle as the camera rises, and out again as it falls.
fn paint_streak(pen: Pen, streak: F64, zoom: F64, reach: F64) {
  angle = tau * streak * golden_ratio
  phase = (streak * streak * 0.137 - zoom * 0.08).floor_mod(1.0)
  head = reach * (0.2 + 0.9 * phase * phase)
  tail = head * (1.0 - 0.25 * phase)
  ends = [(head * angle.cos(), head * angle.sin()), (tail * angle.cos(), tail * angle.sin())]
  line(pen, "hsl({streak * 7.0 + zoom * 4.0} 65% 72% / {0.8 * phase})", 0.6 + 2.0 * phase, ends)
}

fn paint_sign(pen: Pen, camera: Camera, square_size: F64) {
  reach = F64(side) / 2.0 * square_size
  for (color, border) in [(molding_gold, 1.2), (highlight_gold, 0.9), (lip_gold, 0.3)] {
    edge = reach + border * square_size
    block(pen, color, -edge, -edge, 2.0 * edge, 2.0 * edge)
  }

  at = camera.level()
  for square, is_black in picture_at(camera.middle.address()).squares {
    gray = ["#78728a", "#868094"][coin_toss(square + 256 * at)]
    color = if not is_settled(square, at) { gray } else if is_black { ink } else { paper }
    (column, row) = (F64(square % side), F64(square / side))
    block(
      pen,
      color,
      column * square_size - reach,
      row * square_size - reach,
      square_size,
      square_size,
    )
  }
}
