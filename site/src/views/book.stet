// The swatch book, which has a stroke of every bottle that has been delivered.
import icons { Icon }
import widgets/dialog
import widgets/tabs
import ./dyes { describe }
import ./ledger { Ledger }
import ./marks { Blot, Stars }
import ../game
import ../rules/catalog { Shade, request_for }
import ../rules/dye { in_milliliters }
import ../rules/order { stars_for }
import ../rules/workshop { Swatch }

table Section | label: Str {
  swatches    | "Swatches"
  ledger      | "Ledger"
}

live shades_made = Shade.all.count(shade => first_swatch_of(shade) is not none)
live stars_earned = game.book.sum(swatch => stars_for(swatch.closeness()))

fn first_swatch_of(shade: Shade) -> Swatch? {
  game.book.first_where(swatch => swatch.order.shade() == shade)
}

// The button that opens the book. Its ribbon fills with color as orders are delivered.
pub view BookButton() {
  <button
    class="book-button ghost"
    aria-label="Swatch book, {@shades_made} of {Shade.all.size} colors"
    on.click={game.open(:book)}
  >
    <Icon name={icons.swatch_book}/>
    <span class="wide-only">"Swatch book"</span>
    <span class="ribbon">
      for shade in Shade.all {
        if first_swatch_of(shade) is some(swatch) {
          <span
            class.newest={game.book.last() == swatch}
            style.background-color="{swatch.bottle.color()}"
          ></span>
        } else {
          <span></span>
        }
      }
    </span>
  </button>
}

pub view Book() {
  var section = Section.swatches

  <dialog.Dialog class="leaf light" aria-label="Swatch book" on.close={game.close()}>
    <header>
      <h2>"Swatch book"</h2>
      <button class="icon ghost" aria-label="Close" on.click={game.close()}>
        <Icon name={icons.x}/>
      </button>
    </header>
    <tabs.Tabs
      id="book"
      aria-label="Sections"
      items={Section.all}
      selected={@section}
      on.select={@section = value}
    >
      view label(item) { {item.label} }
    </tabs.Tabs>
    <tabs.Panel id="book">
      match @section {
        :swatches => <Swatches/>
        :ledger => <Ledger/>
      }
    </tabs.Panel>
  </dialog.Dialog>
}

view Swatches() {
  <p class="progress">
    if game.book.is_empty() {
      "Each bottle that you deliver leaves a stroke of its color here."
    } else if @shades_made == Shade.all.size {
      <strong>"Every color, and all from black and brown. "</strong>
      "You've earned {@stars_earned} of {game.book.size * 3} stars, and your customers will keep coming back."
    } else {
      "{@shades_made} of {Shade.all.size} colors, and {@stars_earned.with_noun("star", "stars")}."
    }
  </p>
  <ol class="swatches">
    for swatch in game.book key swatch.order.number { <Entry swatch={swatch}/> }
    for blank in @shades_made..Shade.all.size { <li class="blank" aria-hidden="true"></li> }
  </ol>
}

view Entry(swatch: Swatch) {
  live shade = swatch.order.shade()
  live water = if swatch.bottle.water == 0 {
    ""
  } else {
    ", with {in_milliliters(swatch.bottle.water)} of water"
  }

  <li class="swatch">
    <Blot color={swatch.bottle.color()} seed={swatch.order.number}/>
    <h3>{@shade.label}</h3>
    <p><Stars count={stars_for(swatch.closeness())}/>" {swatch.closeness()}%"</p>
    <small>
      "{in_milliliters(swatch.bottle.volume())} for {request_for(@shade).0.lower_ascii()}"
    </small>
    <small>"{describe(swatch.bottle.dyes)}{@water}"</small>
  </li>
}
