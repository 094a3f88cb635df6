// Over an empty jar, the player's notes on how the chosen ink behaved in each solvent.
import browser
import ./picture { Picture }
import ../game
import ../paint/brush { Pen }
import ../paint/paper { paint_paper, paper_width }
import ../rules/dye { Mix }
import ../rules/ink { Solvent }
import ../rules/strip { Strip, strip_length }

pub view Forecast() {
  live dyes = game.chosen_ink.dyes()
  live name = game.chosen_ink.label()

  <div class="forecast">
    <p>"Spot "<strong>{@name}</strong>" and stand it in…"</p>
    for solvent in Solvent.all {
      <div class="trial {solvent.name}">
        if game.chosen_ink.is_known_in(solvent, game.workshop.trials) {
          <Picture
            subject={@dyes}
            width={paper_width}
            height={F64(strip_length)}
            role="img"
            aria-label="{@name} in {solvent.name}: {bands_of(@dyes, solvent)}"
            on.paint={paint_trial(value, @dyes, solvent)}
          />
        } else {
          <span role="img" aria-label="{@name} is untried in {solvent.name}">"?"</span>
        }
      </div>
    }
  </div>
}

fn bands_of(dyes: Mix, solvent: Solvent) -> Text {
  dyes.dyes().sorted_by(dye => -solvent.carries(dye)).map(dye => dye.name).join(" above ")
}

fn paint_trial(pen: Pen, dyes: Mix, solvent: Solvent) {
  pen.translate(paper_width / 2.0, strip_length)
  pen.scale(1, -1)
  paint_paper(pen, Strip.ripened(dyes, solvent).grains)
}
