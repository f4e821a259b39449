import ../rules/address { Spot }
import ../rules/level
import ./point { Point, middle_of }

type Percent = Int where 0 <= it < 100
type Kind = frame | room | wing | galaxy | annex

// Any view of a level, as a drag and the wheel could leave it, with a place on or near the stage.
data Trial {
  here: Address,
  kind: Kind,
  size: (Percent, Percent),
  zoom: Percent,
  drag: (Percent, Percent),
  place: (Percent, Percent),
}

table levels_of(kind: Kind) -> (Level, Level) {
  :frame  => (0, 1)
  :room   => (1, 3)
  :wing   => (3, 4)
  :galaxy => (24, 25)
  :annex  => (43, 44)
}

// It's within half a stage of the stage.
fn point_near(camera: Camera, stage: Stage, where_to: (Percent, Percent)) -> Point {
  (x, y) = (F64(where_to.0) / 50.0 - 0.5, F64(where_to.1) / 50.0 - 0.5)
  camera.point_at(x * stage.width, y * stage.height, stage)
}

fn Trial.surroundings(self) -> Surroundings {
  stage = Stage.new(200.0 + 17.0 * F64(@size.0), 200.0 + 9.0 * F64(@size.1))
  framed = Camera.framing(@here, levels_of(@kind).1, stage)
  Surroundings {
    camera: Camera {
      middle: point_near(framed, stage, @drag),
      zoom: min(framed.zoom - 0.75 + F64(@zoom) / 100.0, 44.0),
    },
    stage,
    covers: [
      Rect { x: 0.0, y: 0.0, width: stage.width, height: stage.headroom() },
      Rect { x: 12.0, y: stage.height - 50.0, width: min(480.0, stage.width - 24.0), height: 40.0 },
    ],
    pin: none,
  }
}

fn Trial.mark(self) -> Mark {
  around = @surroundings()
  address = point_near(around.camera, around.stage, @place).address()
  Mark(address, levels_of(@kind).0, "Constellation H8", around)
}

// Whether any picture or sign has a square under a rect. It looks at those near 40 of its points.
fn Trial.has_squares_under(self, rect: Rect) -> Bool {
  Surroundings { camera, stage, .. } = @surroundings()
  at = if @kind == :room { level.frame } else { levels_of(@kind).0 }
  reach = stage.scale(camera.zoom) * (if at == level.frame { 8.0 } else { plan.width_of(at) / 3.0 })
  for i in 0..40 {
    (across, down) = (rect.width * F64(i / 4) / 9.0, rect.height * F64(i % 4) / 3.0)
    nearest = camera.point_at(rect.x + across, rect.y + down, stage).address()
    (x, y) = camera.pixel_of(middle_of(nearest, at), stage)
    if rect.overlaps(Rect { x: x - reach, y: y - reach, width: 2.0 * reach, height: 2.0 * reach }) {
      return true
    }
  }

  false
}

fn sides_of(mark: Mark) -> List<Rect> {
  Rect { x, y, width, height } = mark.place
  half = mark.thickness / 2.0
  top = Rect { x: x - half, y: y - half, width: width + mark.thickness, height: mark.thickness }
  left = Rect { ..top, width: mark.thickness, height: height + mark.thickness }
  [top, left, Rect { ..top, y: top.y + height }, Rect { ..left, x: left.x + width }]
}

test "no part of the mark lies over a square of a picture or a sign" (trial: Trial) {
  mark = trial.mark()
  expect trial.has_squares_under(mark.place)
  for part in sides_of(mark) + [mark.tag] {
    expect part.width > 0.0 and part.height > 0.0 and not trial.has_squares_under(part)
  }
}

test "the name is below its place, unless the pin or the zoom bar is there" {
  address = Address {}.with_spot(24, Spot { column: 3, row: 3 })
  (camera, stage) = (Camera.framing(address, 25, Stage {}), Stage {})
  clear = Surroundings { camera, stage, covers: [], pin: none }
  Mark { place, tag, .. } = Mark(address, 24, "Galaxy D4", clear)
  expect tag.has(place.middle().0, place.y + place.height)
  for around in [Surroundings { ..clear, pin: tag }, Surroundings { ..clear, covers: [tag] }] {
    expect Mark(address, 24, "Galaxy D4", around).tag.has(place.middle().0, place.y)
  }
}

test "the name is always in sight, beside its place or with an arrow that points there" (
  trial: Trial,
) {
  Mark { place, tag, arrow, .. } = trial.mark()
  Surroundings { stage, covers, .. } = trial.surroundings()
  expect stage.has(tag.x, tag.y) and stage.has(tag.x + tag.width - 0.001, tag.y + tag.height)
  expect not covers.any(cover => cover.overlaps(tag))
  expect trial.mark().has(tag.middle().0, tag.middle().1)
  (x, y) = place.middle()
  if arrow is some(from) {
    distance = (x - from.x).hypot(y - from.y)
    expect tag.has(from.x, from.y)
    expect place.has(from.x + distance * from.angle.cos(), from.y + distance * from.angle.sin())
    expect x >= 0.0 or tag.x == 0.0
    expect x <= stage.width or (tag.x + tag.width).is_near(stage.width, 0.001)
  } else {
    expect stage.has(x, y) and not covers.any(cover => cover.has(x, y))
    expect tag.x <= x <= tag.x + tag.width and (tag.middle().1 - y).abs() < 0.6 * place.height
  }
}

test "on the least stage, the arrow is clear though the middle of no lane is" {
  trial = Trial {
    here: Address {},
    kind: :galaxy,
    size: (0, 0),
    zoom: 0,
    drag: (0, 22),
    place: (0, 0),
  }

  tag = trial.mark().tag
  expect not trial.surroundings().hides(tag) and not trial.has_squares_under(tag)
}
