// Over an empty jar, the player's notes on how the chosen ink behaved in each solvent. A bottle's
// dyes are known, so it needs no trial.
import browser
import ./picture { Picture }
import ../game
import ../paint/brush { Pen }
import ../paint/paper { paint_paper, paper_width }
import ../rules/dye { Mix }
import ../rules/ink { Solvent }
import ../rules/strip { Strip, strip_length }
import ../rules/workshop { letter_of }

pub view Forecast() {
  live ink = game.chosen_ink
  live dyes = if game.is_parting_again { game.bottle.dyes } else { @ink.dyes() }
  live name: Text = if game.is_parting_again {
    "bottle {letter_of(game.chosen_bottle)}"
  } else {
    @ink.label
  }

  <div class="forecast">
    <p>"Spot "<strong>{@name}</strong>" and stand it in…"</p>
    for solvent in Solvent.all {
      <div class="trial {solvent.name}">
        if game.is_parting_again or game.workshop.trials.has((@ink, solvent)) {
          <Picture
            subject={@dyes}
            width={paper_width}
            height={F64(strip_length)}
            role="img"
            aria-label="{@name} in {solvent.name}: {bands_of(@dyes, solvent)}"
            on.paint={paint_trial(value, @dyes, solvent)}
          />
        } else {
          <span role="img" aria-label="{@name} is untried in {solvent.name}">"?"</span>
        }
      </div>
    }
  </div>
}

fn bands_of(dyes: Mix, solvent: Solvent) -> Text {
  dyes.dyes().sorted_by(dye => -solvent.carries(dye)).map(dye => dye.name).join(" above ")
}

fn paint_trial(pen: Pen, dyes: Mix, solvent: Solvent) {
  pen.translate(paper_width / 2.0, strip_length)
  pen.scale(1, -1)
  paint_paper(pen, Strip.ripened(dyes, solvent).grains)
}
