// Where the visitor is, and what she can see.
import ./rules/hanging { address_of }
import ./rules/level
import ./rules/postcards { Postcard }
import ./space/camera { Camera }
import ./space/stage { Stage }

// The frame that she's looking at.
pub var here = address_of(Postcard.cat.picture())

pub var stage = Stage {}
pub var camera = Camera.framing(@here, level.room, @stage)

pub fn resize(width: F64, height: F64) {
  @stage = Stage.new(width, height)
  @camera = Camera.framing(@here, @camera.level(), @stage)
}
