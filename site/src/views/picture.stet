// A canvas that asks to be painted whenever its subject changes, and is left alone otherwise.
import browser
import ../paint/brush { Pen }

// The canvas has this many pixels across each of the painting's units, to be sharp on any screen.
const sharpness = 2.0

pub view Picture<T: Equal + Owned + Copy>(
  subject: T,
  width: F64,
  height: F64,
  on.paint: Pen,
  ...canvas,
) {
  var pen: Pen? = none

  task repaint {
    restart on subject, @pen

    ready = @pen else return
    ready.reset()
    ready.scale(sharpness, sharpness)
    on.paint(ready)
  }

  <canvas
    width={width * sharpness}
    height={height * sharpness}
    on.mount={@pen = element.get_context("2d")}
    ...
  ></canvas>
}
