// Where the visitor is, what she can see, and how she gets about.
import widgets/toasts
import ./rules/address { Address, Heading }
import ./rules/guide
import ./rules/hanging { address_of }
import ./rules/level { Level }
import ./rules/postcards { Postcard }
import ./space/camera { Camera }
import ./space/cast { Cast }
import ./space/flight { Flight }
import ./space/point { next_place }
import ./space/stage { Stage }

// The frame that she's looking at. It changes at once, and the camera and her figure catch up.
pub var here = address_of(Postcard.cat.picture())

pub live ranking = guide.ranking(@here)
pub live favorite = @ranking[0]

pub var stage = Stage {}
pub var camera = Camera.framing(@here, level.room, @stage)
pub var cast = Cast(@here, @favorite.address)
var flight: Flight? = none

// The level that the camera is at, or is on its way to.
pub live aimed_level = (@flight?.to else @camera).level()

pub fn go_to(address: Address, at: Level, haste: F64 = 1.0) {
  stand_at(address)
  target = Camera.framing(address, at, @stage)
  @flight = Flight(@camera, target, @stage, haste)
  if Window.matches_media("(prefers-reduced-motion: reduce)") { land() }
}

fn stand_at(address: Address) {
  @here = address
  @cast.move_to(address, @favorite.address)
}

// She goes by frames in a room, and by larger steps when more of the museum is showing.
pub fn walk(heading: Heading) {
  next = next_place(@here, level.part_shown(@aimed_level), heading)
    else return toasts.show("That's the museum's outer wall. There are no more pictures.")
  go_to(next, @aimed_level)
}

pub fn zoom_to(at: Int) {
  target = Level.of(at) else return
  go_to(@here, target, haste: if (target - @aimed_level).abs() > 2 { 4.0 } else { 1.3 })
}

pub fn see_favorite() { go_to(@favorite.address, min(@aimed_level, level.room)) }

// The stage may have changed size since the flight began, so this frames its end afresh.
fn land() {
  @camera = Camera.framing(@here, @aimed_level, @stage)
  @flight = none
}

pub fn advance(seconds: F64) {
  if @cast.is_moving() { @cast.advance(seconds) }
  var moving = @flight else return
  moving.advance(seconds)
  if moving.is_over() { return land() }
  @camera = moving.camera()
  @flight = moving
}

pub fn resize(width: F64, height: F64) {
  was_framed = @camera == Camera.framing(@here, @camera.level(), @stage)
  @stage = Stage.new(width, height)
  if was_framed { @camera = Camera.framing(@here, @camera.level(), @stage) }
}
