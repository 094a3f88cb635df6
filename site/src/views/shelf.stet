// The shelf of inks that are waiting to be spotted.
import ./dyes { DyeBar }
import ./picture { Picture }
import ../game
import ../paint/pot
import ../rules/ink { Ink }
import ../rules/workshop { PotNumber, pot_count }

pub view Shelf() {
  <section class="shelf" aria-label="Inks">
    for number in 0..pot_count { <Pot number={number} ink={game.workshop.shelf[number]}/> }
  </section>
}

view Pot(number: PotNumber, ink: Ink) {
  live is_chosen = game.chosen_ink == :pot(number, ink)
  live is_known = game.workshop.has_seen(ink)
  live contents = if @is_known {
    ink.recipe.dyes().map(dye => dye.name).join(", ")
  } else {
    "not tried yet"
  }

  <button
    class="pot plain"
    aria-pressed={@is_chosen}
    aria-label="Pot {number + 1}: {ink.label}, {@contents}"
    on.click={game.choose_pot(number)}
  >
    <Picture
      subject={(ink, @is_chosen)}
      width={pot.width}
      height={pot.height}
      on.paint={pot.paint_pot(value, ink.color(), @is_chosen)}
    />
    <span class="name">
      {ink.label}
      if @is_known { <DyeBar mix={ink.recipe}/> } else { <small>"untried"</small> }
    </span>
  </button>
}
