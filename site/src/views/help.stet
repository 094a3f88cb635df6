// How to play, and the way to start over.
import icons { Icon }
import widgets/dialog
import widgets/shortcuts
import ../commands { commands }
import ../game
import ../rules/dye { Dye }
import ../rules/ink { Solvent }
import ../rules/order { fair_match, fine_match, perfect_match }

pub view Help() {
  <dialog.Dialog class="leaf light" aria-label="How to play" on.close={game.close()}>
    <header>
      <h2>"How to play"</h2>
      <button class="icon ghost" aria-label="Close" on.click={game.close()}>
        <Icon name={icons.x}/>
      </button>
    </header>
    <div class="pages">
      <div>
        <ol>
          <li>
            <strong>"Spot. "</strong>
            "Choose an ink from the shelf, and stand it in water or spirit. Each of its dyes climbs at its own speed."
          </li>
          <li>
            <strong>"Snip. "</strong>
            "Drag along a strip, or tap it twice, to cut out a band. Wait until the bands have parted, but not until they crowd together at the top. Whatever is above a cut stops climbing, and the cut becomes the new top."
          </li>
          <li>
            <strong>"Soak. "</strong>
            "Pick a cutting to soak it in the bottle that's in use. Blend in more cuttings, drip in some of another bottle, or add water to make it paler."
          </li>
          <li>
            <strong>"Part again. "</strong>
            "To unmix a bottle, press Part again, and then Water or Spirit under an empty jar. All of its dye goes onto a fresh strip, for free. Dyes that ran together in one solvent may part in the other."
          </li>
          <li>
            <strong>"Sell. "</strong>
            "A customer takes the whole bottle, if there's enough in it and it matches by {fair_match}%. At {fine_match}% there's a tip, and at {perfect_match}% a larger one. Nobody is in a hurry, and ink is free."
          </li>
        </ol>
        <h3>"Slips"</h3>
        <p>
          "Put back, at the top of the page, returns the last thing that you threw away or rinsed out, just as it was. It's free, and there's no time limit. If its place has been filled since, it goes to an empty one."
        </p>
        <h3>"Keys"</h3>
        <p>
          "Tab to a strip, and move the scissors with ↑ and ↓, or faster with Shift. Enter makes each cut, and Escape takes back the first."
        </p>
        <shortcuts.Sheet commands={commands}/>
      </div>
      <div>
        <h3>"How far each dye climbs"</h3>
        <div class="races">
          for solvent in Solvent.all { <Race solvent={solvent}/> }
        </div>
        <button class="small" on.click={start_over()}>"Start a new workshop…"</button>
      </div>
    </div>
  </dialog.Dialog>
}

view Race(solvent: Solvent) {
  <figure>
    <ol aria-label="Dyes in {solvent.name}, fastest first">
      for dye in Dye.all.sorted_by(dye => -solvent.carries(dye)) {
        <li style.bottom="{solvent.carries(dye)}%">
          <span style.background-color="{dye.color}"></span>{dye.label}
        </li>
      }
    </ol>
    <figcaption>"In {solvent.name}"</figcaption>
  </figure>
}

action start_over() {
  skip if running

  is_sure = await dialog.confirm(
    "Start a new workshop?",
    detail: "Your swatch book, coins and upgrades will be gone for good.",
    accept: "Start over",
    is_destructive: true,
  )
  if is_sure { game.start_over() }
}
