// Over an empty jar, the player's notes on how the chosen ink behaved in each solvent.
import browser
import ./picture { Picture }
import ../game
import ../paint/brush { Pen }
import ../paint/paper { paint_paper, paper_width }
import ../rules/ink { Ink, Solvent }
import ../rules/strip { Strip, strip_length }

pub view Forecast(ink: Ink) {
  <div class="forecast">
    <p>"Spot "<strong>{ink.label}</strong>" and stand it in…"</p>
    for solvent in Solvent.all {
      <div class="trial {solvent.name}">
        if game.workshop.trials.has((ink, solvent)) {
          <Picture
            subject={ink}
            width={paper_width}
            height={F64(strip_length)}
            role="img"
            aria-label="{ink.label} in {solvent.name}: {bands_of(ink, solvent)}"
            on.paint={paint_trial(value, ink, solvent)}
          />
        } else {
          <span role="img" aria-label="{ink.label} is untried in {solvent.name}">"?"</span>
        }
      </div>
    }
  </div>
}

fn bands_of(ink: Ink, solvent: Solvent) -> Text {
  ink.recipe.dyes().sorted_by(dye => -solvent.carries(dye)).map(dye => dye.name).join(" above ")
}

fn paint_trial(pen: Pen, ink: Ink, solvent: Solvent) {
  pen.translate(paper_width / 2.0, strip_length)
  pen.scale(1, -1)
  paint_paper(pen, Strip.ripened(ink.dyes(), solvent).grains)
}
