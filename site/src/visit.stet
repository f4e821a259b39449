// Where the visitor is, what she can see, and how she gets about.
import widgets/toasts
import ./last_flight
import ./links
import ./rules/address { Address, Heading }
import ./rules/directions { after_arrow }
import ./rules/guide
import ./rules/level { Level }
import ./space/camera { Camera }
import ./space/cast { Cast }
import ./space/glide { Glide }
import ./space/move { Levels, Move, MoveKind }
import ./space/point { middle_of }
import ./space/stage { Stage }

const warp_fade_seconds = 0.25

// A move through more levels than this is a long one, which would drag at the usual pace.
const short_move_levels = 3

// Each level of district is this many times as wide as the last.
const growth_per_level = F64(level.columns(level.wing))

// The frame that she's looking at. It changes at once, and the camera and her figure catch up.
pub var here = links.linked_address() else links.entrance()

pub live ranking = guide.ranking(@here)
pub live favorite = @ranking[0]

pub var stage = Stage {}
pub var camera = Camera.framing(@here, level.room, @stage)
pub var cast = Cast(@here, @favorite.address)
var move: Move? = none

// It rises to 1 while the camera is going too fast for the museum to be shown.
pub var warp = 0.0

// The figures and the rosette on the canvas are never left behind in another room.
tested claim @cast.here == @here and @cast.favorite == @favorite.address

pub live is_moving = @move is not none
pub live is_flying = @move?.kind == some(:flight)

pub live levels = match @move {
  some(move) => Levels.during(move.kind, @camera.level(), move.glide.to.level())
  none => Levels.at_rest(@camera.level())
}

// How far down a move has come, on the way to its end.
pub live lowest_level_reached = if @move is some(move) and not move.glide.is_descending() {
  level.museum
} else {
  @camera.level()
}

// The frame that's nearest the middle of the stage.
pub live in_view = @camera.middle.address()

pub live pin = @camera.pixel_of(middle_of(@here, level.frame), @stage)
pub live is_off_stage = not @stage.has(@pin.0, @pin.1)

pub fn go_to(address: Address, at: Level, haste: F64 = 1.0) {
  end_any_flight()
  stand_at(address)
  start_move(step_or_zoom(at), at, haste: haste)
}

fn step_or_zoom(to: Level) -> MoveKind {
  if to == @levels.caption and not is_far_behind() { :step } else { :zoom }
}

// Sends the camera to her place of this level.
fn start_move(kind: MoveKind, at: Level, haste: F64 = 1.0) {
  @move = Move { kind, glide: Glide(@camera, Camera.framing(@here, at, @stage), @stage, haste) }
  if Window.matches_media("(prefers-reduced-motion: reduce)") { land() }
}

// An earlier flight isn't landed, so a change of mind in midair sets off from where the camera is.
pub fn take_off(address: Address) {
  stand_at(address)
  start_move(:flight, level.room)
}

fn end_any_flight() {
  if @is_flying { land() }
}

pub fn skip_move() {
  if @is_moving { land() }
}

pub fn stand_at(address: Address) {
  @here = address
  links.note_stroll(address)
  last_flight.note_visitor_at(address)
  @cast.move_to(address, @favorite.address)
}

pub fn walk(heading: Heading) {
  next = after_arrow(@here, @levels.aimed, heading)
    else return toasts.show("That's the museum's outer wall. There are no more pictures.")
  end_any_flight()
  stand_at(next)

  // It's a step even if the camera was still zooming.
  start_move(:step, @levels.aimed)
}

// It zooms on the visitor. If she has been left off the stage, she's brought to the middle first.
pub fn zoom_to(at: Int) {
  target = Level.of(at) else return
  is_left_behind = not @is_moving and @is_off_stage
  part = level.part_shown(@camera.level())
  hurry_to(if is_left_behind { @here.moved_into(part, @in_view) } else { @here }, target)
}

pub fn return_to_room() { show_her_place(level.room) }

// Only the camera moves, wherever it has been left.
pub fn show_her_place(at: Level) {
  end_any_flight()
  start_move(step_or_zoom(at), at, haste: haste_for(at))
}

fn hurry_to(address: Address, at: Level) { go_to(address, at, haste: haste_for(at)) }

// The camera hurries through a long move, whether to zoom or to catch up with her.
fn haste_for(at: Level) -> F64 {
  is_long_zoom = (F64(at) - @camera.zoom).abs() > F64(short_move_levels)
  if is_long_zoom or is_far_behind() { 4.0 } else { 1.3 }
}

// Whether she's so many stages away that drawing back to see her would itself be a long move.
fn is_far_behind() -> Bool {
  @pin.0.hypot(@pin.1) > growth_per_level.powi(short_move_levels) * @stage.width
}

// Puts the camera where a gesture has taken it.
pub fn steer(steered: Camera) {
  @move = none
  @camera = steered
}

// Goes to a frame, and comes near enough to see it.
pub fn look_at(address: Address) { hurry_to(address, min(@levels.aimed, level.room)) }

pub fn see_favorite() { look_at(@favorite.address) }

// The stage may have changed size since the glide began, so this frames its end afresh.
fn land() {
  @camera = Camera.framing(@here, @levels.aimed, @stage)
  @move = none
}

pub fn advance(seconds: F64) {
  if @cast.is_moving() { @cast.advance(seconds) }
  is_fast = @move is some(move) and move.glide.is_a_blur()
  @warp = (@warp + (if is_fast { seconds } else { -seconds }) / warp_fade_seconds).clamp(0.0, 1.0)
  var moving = @move else return
  moving.glide.advance(seconds)
  if moving.glide.is_over() { return land() }
  @camera = moving.glide.camera()
  @move = moving
}

pub fn resize(width: F64, height: F64) {
  was_framed = @camera == Camera.framing(@here, @camera.level(), @stage)
  @stage = Stage.new(width, height)
  if was_framed { @camera = Camera.framing(@here, @camera.level(), @stage) }
}
