// The canvases, and the loop that keeps each one painted.
import browser
import ../drawing/chart
import ../drawing/globe
import ../drawing/portrait
import ../drawing/scene { Scene }
import ../drawing/terrain
import ../session
import ./steering

type Subject = planet | city | circuit

var facets = terrain.make_facets()

// Everything that a painting depends on. A paused game isn't painted again and again.
data Frame { scene: Scene, width: F64, height: F64, sharpness: F64 }

fn keep_painted(canvas: HTMLCanvasElement, subject: Subject) {
  var painted: Frame? = none
  loop {
    frame = Frame {
      scene: session.moment,
      width: F64(canvas.client_width),
      height: F64(canvas.client_height),
      sharpness: min(window.device_pixel_ratio, 2.0),
    }

    if painted != frame { paint(canvas, subject, frame) }
    painted = frame
    _ = await Window.next_frame()
  }
}

fn paint(canvas: HTMLCanvasElement, subject: Subject, frame: Frame) {
  if frame.width == 0.0 or frame.height == 0.0 { return }
  pen = canvas.get_context("2d") else return
  columns = (frame.width * frame.sharpness).to_int_clamped(1, 8192)
  rows = (frame.height * frame.sharpness).to_int_clamped(1, 8192)
  if canvas.width != columns { canvas.width = columns }
  if canvas.height != rows { canvas.height = rows }
  pen.set_transform(frame.sharpness, 0, 0, frame.sharpness, 0, 0)
  pen.clear_rect(0, 0, frame.width, frame.height)
  match subject {
    :planet => globe.draw(pen, frame.width, frame.height, frame.scene, @facets)
    :circuit => chart.draw(pen, frame.width, frame.height, frame.scene, session.forecast.track)
    :city => portrait.draw(pen, frame.width, frame.height, frame.scene)
  }
}

pub view Chart() {
  <canvas
    class="chart"
    role="img"
    aria-label="A map of every outpost and deposit, and of the track ahead"
    on.mount={await keep_painted(element, :circuit)}
  ></canvas>
}

pub view Portrait() {
  <canvas
    class="portrait"
    role="img"
    aria-label="The city, rolling toward the sun"
    on.mount={await keep_painted(element, :city)}
  ></canvas>
}

pub view Globe() {
  <canvas
    class="globe"
    role="img"
    aria-label="The planet"
    on.mount={await keep_painted(element, :planet)}
    on.pointerdown={steering.press_globe(event)}
    on.pointermove={steering.move_over_globe(event)}
    on.pointerup={steering.release_globe()}
    on.pointercancel={steering.release_globe()}
  ></canvas>
}
