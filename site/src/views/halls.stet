// The canvas that shows the museum.
import browser
import ../paint/scene { Painter, Scene }
import ../visit

pub view Halls() {
  <canvas id="halls" role="img" aria-label="The museum" on.mount={await animate(element)}></canvas>
}

fn animate(canvas: HTMLCanvasElement) {
  ResizeObserver(_ => measure(canvas)).observe(canvas)
  measure(canvas)
  var painter = Painter(canvas.get_context("2d") else return)
  var last_frame = await Window.next_frame()
  loop {
    painter.show(Scene {
      camera: visit.camera,
      cast: visit.cast,
      target: none,
      stage: visit.stage,
      pixel_ratio: window.device_pixel_ratio,
    })

    now = await Window.next_frame()

    // A hidden tab gets no frames, so a long gap counts as a short one.
    visit.advance(min(now - last_frame, 250.0) / 1000.0)
    last_frame = now
  }
}

fn measure(canvas: HTMLCanvasElement) {
  visit.resize(F64(canvas.client_width), F64(canvas.client_height))
}
