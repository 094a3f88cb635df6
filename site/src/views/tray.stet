// The tray where cuttings wait to be soaked.
import browser
import icons { Icon }
import ./dyes { DyeBar, describe }
import ./picture { Picture }
import ../game
import ../paint/brush { Pen }
import ../paint/paper { paint_paper, paper_width }
import ../rules/dye { in_milliliters }
import ../rules/strip { Cutting }
import ../rules/workshop { TraySlot, letter_of, tray_size }

// The picture is in millimeters. A cutting that's longer than this is squeezed to fit.
const picture_height = 15.0

pub view Tray() {
  <section aria-labelledby="tray-title">
    <h2 id="tray-title">
      "Cuttings "<small>"pick one to soak it in {letter_of(game.chosen_bottle)}"</small>
    </h2>
    <ul class="tray" tabindex="-1">
      for slot in 0..tray_size {
        <li>
          if game.tray[slot] is some(cutting) { <Piece slot={slot} cutting={cutting}/> }
        </li>
      }
    </ul>
  </section>
}

view Piece(slot: TraySlot, cutting: Cutting) {
  live dyes = cutting.dyes()
  live amount = in_milliliters(@dyes.total())

  <button
    class="cutting plain"
    aria-label="Soak cutting {slot + 1}: {@amount}, {describe(@dyes)}"
    data-tip={describe(@dyes)}
    on.click={game.soak(slot)}
  >
    <Picture
      subject={cutting}
      width={paper_width * 3.0}
      height={picture_height * 3.0}
      on.paint={paint_cutting(value, cutting)}
    />
    <span class="amount">{@amount}</span>
    <DyeBar mix={@dyes}/>
  </button>
  <button
    class="bin plain"
    aria-label="Throw away cutting {slot + 1}"
    on.click={game.discard_cutting(slot)}
  >
    <Icon name={icons.x}/>
  </button>
}

fn paint_cutting(pen: Pen, cutting: Cutting) {
  length = F64(cutting.span.high - cutting.span.low)
  pen.scale(3, 3)
  pen.translate(paper_width / 2.0, picture_height / 2.0)
  pen.scale(1, -min(picture_height / length, 1.0))
  pen.begin_path()
  pen.rect(-paper_width / 2.0, -length / 2.0, paper_width, length)
  pen.clip()
  pen.translate(0, -F64(cutting.span.low) - length / 2.0)
  paint_paper(pen, cutting.grains)
}
