// A canvas that asks to be painted whenever its subject changes or the browser has wiped it, and is
// left alone otherwise.
import browser
import ../paint/brush { Pen }

// The canvas has this many pixels across each of the painting's units, to be sharp on any screen.
const sharpness = 2.0

pub view Picture<T: Equal + Owned + Copy>(
  subject: T,
  width: F64,
  height: F64,
  on.paint: Pen,
  ...canvas,
) {
  var pen: Pen? = none

  // When the browser's graphics restart, the canvas comes back blank.
  var restorations = 0

  task repaint {
    restart on subject, @pen, @restorations

    ready = @pen else return
    ready.reset()
    ready.scale(sharpness, sharpness)
    on.paint(ready)
  }

  fn take_pen(element: HTMLCanvasElement) {
    @pen = element.get_context("2d")
    element.on_contextrestored(_ => @restorations += 1)
  }

  <canvas
    width={width * sharpness}
    height={height * sharpness}
    on.mount={take_pen(element)}
    ...
  ></canvas>
}
