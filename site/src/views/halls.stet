// The canvas that shows the museum.
import browser
import ../paint/scene { Painter, Scene }
import ../visit

pub view Halls() {
  <canvas id="halls" role="img" aria-label="The museum" on.mount={await animate(element)}></canvas>
}

fn animate(canvas: HTMLCanvasElement) {
  ResizeObserver(_ => measure(canvas)).observe(canvas)
  measure(canvas)
  var painter = Painter(canvas.get_context("2d") else return)
  loop {
    painter.show(Scene {
      camera: visit.camera,
      stage: visit.stage,
      pixel_ratio: window.device_pixel_ratio,
    })

    _ = await Window.next_frame()
  }
}

fn measure(canvas: HTMLCanvasElement) {
  visit.resize(F64(canvas.client_width), F64(canvas.client_height))
}
