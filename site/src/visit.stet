// Where the visitor is, what she can see, and how she gets about.
import widgets/toasts
import ./links
import ./rules/address { Address, Heading }
import ./rules/directions { after_arrow }
import ./rules/guide
import ./rules/level { Level }
import ./space/camera { Camera }
import ./space/cast { Cast }
import ./space/glide { Glide }
import ./space/point { middle_of }
import ./space/stage { Stage }

const warp_fade_seconds = 0.25

// The frame that she's looking at. It changes at once, and the camera and her figure catch up.
pub var here = links.linked_address() else links.entrance()

pub live ranking = guide.ranking(@here)
pub live favorite = @ranking[0]

pub var stage = Stage {}
pub var camera = Camera.framing(@here, level.room, @stage)
pub var cast = Cast(@here, @favorite.address)
var glide: Glide? = none

// Whether the latest glide only follows her along one level.
var is_step = false

// It rises to 1 while the camera is going too fast for the museum to be shown.
pub var warp = 0.0

// A flight takes her to a picture. The pointer can't break it off halfway, in the middle of
// nowhere.
pub var is_flying = false

// Where the flight that brought her here began. It's none once she has moved.
pub var flown_from: Address? = none

// The figures and the rosette on the canvas are never left behind in another room.
tested claim @cast.here == @here and @cast.favorite == @favorite.address

// How far down a glide has come, on the way to its end.
pub live lowest_level_reached = if @glide is some(glide) and not glide.is_descending() {
  level.museum
} else {
  @camera.level()
}

pub live is_moving = @glide is not none

// The level that the camera is at, or is on its way to.
pub live aimed_level = (@glide?.to else @camera).level()

// The level that the caption names and a click goes by. In a step the camera draws back on its way,
// but that isn't a zoom.
pub live level_shown = if @is_step { @aimed_level } else { @camera.level() }

// The frame that's nearest the middle of the stage.
pub live in_view = @camera.middle.address()

// The level of the places that she can pick among.
pub live part_shown = level.part_shown(@level_shown)

pub live pin = @camera.pixel_of(middle_of(@here, level.frame), @stage)
pub live is_off_stage = not @stage.has(@pin.0, @pin.1)

pub fn go_to(address: Address, at: Level, haste: F64 = 1.0) {
  if @is_flying { land() }
  stand_at(address)
  aim_camera(at, haste)
}

fn aim_camera(at: Level, haste: F64) {
  @is_step = at == @level_shown and not is_far_behind()
  target = Camera.framing(@here, at, @stage)
  @glide = Glide(@camera, target, @stage, haste)
  if Window.matches_media("(prefers-reduced-motion: reduce)") { land() }
}

pub fn take_off(address: Address) {
  // A change of mind in midair sets off from where the camera is.
  @is_flying = false
  from = @here
  go_to(address, level.room)
  @flown_from = from
  @is_flying = @glide is not none
  @is_step = false
}

pub fn skip_move() {
  if @is_moving { land() }
}

pub fn stand_at(address: Address) {
  if address != @here { @flown_from = none }
  @here = address
  links.note_stroll(address)
  @cast.move_to(address, @favorite.address)
}

pub fn walk(heading: Heading) {
  next = after_arrow(@here, @aimed_level, heading)
    else return toasts.show("That's the museum's outer wall. There are no more pictures.")
  go_to(next, @aimed_level)

  // It's a step even if the camera was still zooming.
  @is_step = true
}

// It zooms on the visitor. If she has been left off the stage, she's brought to the middle first.
pub fn zoom_to(at: Int) {
  target = Level.of(at) else return
  is_left_behind = @glide is none and @is_off_stage
  hurry_to(if is_left_behind { @here.moved_into(@part_shown, @in_view) } else { @here }, target)
}

pub fn return_to_room() { show_her_place(level.room) }

// Only the camera moves, wherever it has been left.
pub fn show_her_place(at: Level) {
  if @is_flying { land() }
  aim_camera(at, haste_for(at))
}

fn hurry_to(address: Address, at: Level) { go_to(address, at, haste: haste_for(at)) }

// The camera hurries through more than three levels, whether to zoom or to catch up with her.
fn haste_for(at: Level) -> F64 {
  if is_far_behind() or (F64(at) - @camera.zoom).abs() > 3.0 { 4.0 } else { 1.3 }
}

fn is_far_behind() -> Bool { @pin.0.hypot(@pin.1) > 8.0.powi(3) * @stage.width }

// Puts the camera where a gesture has taken it.
pub fn steer(steered: Camera) {
  @glide = none
  @camera = steered
}

// Goes to a frame, and comes near enough to see it.
pub fn look_at(address: Address) { hurry_to(address, min(@aimed_level, level.room)) }

pub fn see_favorite() { look_at(@favorite.address) }

// The stage may have changed size since the glide began, so this frames its end afresh.
fn land() {
  @camera = Camera.framing(@here, @aimed_level, @stage)
  @glide = none
  @is_flying = false
}

pub fn advance(seconds: F64) {
  if @cast.is_moving() { @cast.advance(seconds) }
  is_fast = @glide is some(glide) and glide.is_a_blur()
  @warp = (@warp + (if is_fast { seconds } else { -seconds }) / warp_fade_seconds).clamp(0.0, 1.0)
  var moving = @glide else return
  moving.advance(seconds)
  if moving.is_over() { return land() }
  @camera = moving.camera()
  @glide = moving
}

pub fn resize(width: F64, height: F64) {
  was_framed = @camera == Camera.framing(@here, @camera.level(), @stage)
  @stage = Stage.new(width, height)
  if was_framed { @camera = Camera.framing(@here, @camera.level(), @stage) }
}
