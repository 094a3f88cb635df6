// The bottles that cuttings are soaked and blended in.
import icons { Icon }
import ./dyes { DyeBar, describe }
import ./picture { Picture }
import ./rack
import ../game
import ../paint/flask { Look }
import ../rules/bottle { Bottle, capacity, dropper_size }
import ../rules/dye { in_milliliters, milliliter }
import ../rules/workshop { BottleNumber, bottle_count, letter_of }

const settling_time = 700.0

pub view Bottles() {
  <section class="bottles" aria-labelledby="bottles-title">
    <h2 id="bottles-title">"Bottles"</h2>
    <div class="stand">
      for number in 0..bottle_count { <Flask number={number} bottle={game.bottles[number]}/> }
    </div>
    <Label bottle={game.bottle}/>
  </section>
}

view Flask(number: BottleNumber, bottle: Bottle) {
  var look = Look.of(bottle)

  live is_chosen = game.chosen_bottle == number
  live chosen_letter = letter_of(game.chosen_bottle)

  task settle {
    restart on bottle

    // A bottle that has been emptied keeps its color while it drains.
    start = copy @look
    goal = if bottle.is_empty() { Look { ..start, volume: 0.0 } } else { Look.of(bottle) }
    if start == goal { return }
    began = await Window.next_frame()
    loop {
      share = (await Window.next_frame() - began) / settling_time
      if share >= 1.0 { break }
      @look = start.toward(goal, 1.0 - (1.0 - share) * (1.0 - share))
    }

    @look = Look.of(bottle)
  }

  <div class="place">
    <button
      class="flask plain"
      aria-pressed={@is_chosen}
      aria-label="Bottle {letter_of(number)}"
      on.click={game.choose_bottle(number)}
    >
      <Picture
        subject={(@look, bottle)}
        width={flask.width}
        height={flask.height}
        on.paint={flask.paint_flask(value, @look, bottle)}
      />
      <span class="letter">{letter_of(number)}</span>
    </button>
    <div class="ledge">
      if @is_chosen {
        <span class="in-use">"in use"</span>
      } else if not bottle.is_empty() {
        <button
          class="small"
          aria-label="Drip {letter_of(number)} into {@chosen_letter}"
          data-tip="Move {in_milliliters(dropper_size)} into bottle {@chosen_letter}"
          on.click={game.drip_from(number)}
        >
          <Icon name={icons.pipette}/>"into {@chosen_letter}"
        </button>
      }
    </div>
  </div>
}

// What the bottle in use holds, and the water tap.
view Label(bottle: Bottle) {
  live letter = letter_of(game.chosen_bottle)

  fn part_again() {
    game.choose_bottle_as_ink()
    rack.bring_into_view()
  }

  <div class="label">
    <div class="heading">
      <h3>"{@letter} · {in_milliliters(bottle.volume())}"</h3>
      <button
        class="part small"
        disabled={bottle.dyes.total() == 0}
        aria-pressed={game.chosen_ink is :bottle(_, _)}
        on.click={part_again()}
      >
        "Part again"
      </button>
      <button
        class="ghost small"
        disabled={bottle.is_empty()}
        aria-label="Rinse out bottle {@letter}"
        on.click={game.rinse()}
      >
        "Rinse out"
      </button>
    </div>
    <DyeBar mix={bottle.dyes}/>
    <p class="contents">
      if bottle.dyes.total() == 0 {
        "No dye yet. Pick a cutting to soak it here."
      } else {
        {describe(bottle.dyes)}
      }
    </p>
    <label>
      "Water"
      <input
        type="range"
        aria-label="Water"
        min="0"
        max={capacity - bottle.dyes.total()}
        step={milliliter / 10}
        aria-valuetext={in_milliliters(bottle.water)}
        value={bottle.water}
        on.input={game.set_water(value)}
      />
      <span class="water">{in_milliliters(bottle.water)}</span>
    </label>
  </div>
}
