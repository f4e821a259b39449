// A smooth move of the camera, whether to the next room or to the far side of the museum.
//
// It follows a half circle, where height is how much the camera sees. That's the shortest way to
// pan and zoom at once (van Wijk and Nuij, 2003). Progress along it is measured so that 0 is the
// top, and a change of 1 looks like the same amount of motion anywhere.
import ./camera { Camera }
import ./stage { Stage }

pub type Glide {
  from: Camera,
  pub readonly to: Camera,
  stage: Stage,
  start: F64,
  end: F64,
  progress: F64,
  haste: F64,
}

// With a `haste` of 2 it takes half as long.
pub fn Glide.new(from: Camera, to: Camera, stage: Stage, haste: F64) -> Glide {
  (first, last) = (height_of(from, stage), height_of(to, stage))
  (across, up) = from.middle.way_to(to.middle)

  // A move that's straight in or out is taken to be part of a very large circle.
  distance = max(across.hypot(up), min(first, last) / 1.0e6)
  center = (distance * distance + last * last - first * first) / (2.0 * distance)
  start = (-center / first).asinh()
  Glide {
    from,
    to,
    stage,
    start,
    end: ((distance - center) / last).asinh(),
    progress: start,
    haste,
  }
}

// At the top of a long glide, both of its ends are on the stage.
fn height_in_pixels(stage: Stage) -> F64 { stage.short_side() / 2.6 }

fn height_of(camera: Camera, stage: Stage) -> F64 {
  height_in_pixels(stage) / stage.scale(camera.zoom)
}

pub fn Glide.is_over(self) -> Bool { @progress >= @end }

pub fn Glide.is_descending(self) -> Bool { @progress > 0.0 }

// The position is worked out from the nearer end, since a float can't span the whole way and still
// land on the right frame.
pub fn Glide.camera(self) -> Camera {
  if @is_over() { return @to }
  (base, other, base_progress) = if @is_descending() {
    (@to, @from, @end)
  } else {
    (@from, @to, @start)
  }

  base_height = height_of(base, @stage)
  gone = base_height * (@progress - base_progress).abs().sinh() / @progress.cosh()
  (across, up) = base.middle.way_to(other.middle)
  share = if gone < across.hypot(up) { gone / across.hypot(up) } else { 1.0 }
  height = base_height * base_progress.cosh() / @progress.cosh()
  Camera {
    middle: base.middle.moved(share * across, share * up),
    zoom: @stage.zoom(height_in_pixels(@stage) / height),
  }
}

// In progress a second. It's slow at each end and at the top, where there's something to see.
fn Glide.speed(self) -> F64 {
  from_an_end = max(min(@progress - @start, @end - @progress), 0.0)
  from_a_sight = min(from_an_end, @progress.abs())
  stroll = min(0.3 + 6.0 * from_an_end.sqrt(), 3.0)
  @haste * min(stroll + (from_a_sight / 3.0).powi(3), 40.0)
}

// Whether it's passing more than about two and a half levels a second.
pub fn Glide.is_a_blur(self) -> Bool { @speed() > 5.0 }

pub fn Glide.advance(edit self, seconds: F64) {
  // Short steps keep a slow screen from jumping over the slow parts.
  steps = (seconds / 0.005).ceil()
  for _ in 0..steps.to_int_clamped() {
    @progress = min(@progress + @speed() * seconds / steps, @end)
  }
}
