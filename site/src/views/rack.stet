// The rack of jars.
import browser
import icons { Icon }
import ./blade { Blade }
import ./forecast { Forecast }
import ./marks { Coins }
import ./picture { Picture }
import ../game
import ../paint/jar
import ../rules/ink { Solvent }
import ../rules/strip { Stage, Strip }
import ../rules/upgrade { Upgrade }

pub view Rack() {
  <section class="rack" aria-label="Rack">
    for number, contents in game.workshop.jars key number {
      <Jar number={number} contents={contents}/>
    }
    if game.workshop.for_sale() is some(upgrade) { <ForSale upgrade={upgrade}/> }
  </section>
}

// Scrolls to the rack if the ledge under its jars is out of the window, or behind the masthead.
pub fn bring_into_view() {
  ledge = document.query_selector(".rack .ledge") else panic("the rack has jars")
  masthead = document.query_selector(".masthead") else panic("the page has a masthead")
  box = ledge.get_bounding_client_rect()
  is_above = box.top < max(masthead.get_bounding_client_rect().bottom, 0.0)
  if is_above or box.bottom > F64(Window.size().1) { ledge.scroll_into_view(block: :end) }
}

view Jar(number: Size, contents: Strip?) {
  live name = "jar {number + 1}"

  <div class="station" role="group" tabindex="-1" aria-label="Jar {number + 1}">
    <div class="hanging">
      <Picture
        subject={contents}
        on.paint={jar.paint_jar(value, contents)}
        width={jar.width}
        height={jar.height}
        aria-hidden="true"
      />
      if contents is some(strip) {
        <Blade number={number} strip={strip}/>
        <button
          class="discard icon ghost small"
          aria-label="Throw away the strip in {@name}"
          data-tip="Throw this strip away"
          on.click={game.discard_strip(number)}
        >
          <Icon name={icons.trash_2}/>
        </button>
      } else {
        <Forecast/>
      }
    </div>
    <div class="ledge">
      if contents is some(strip) {
        stage = game.workshop.stage_of(strip)
        <p class="tag">
          <span>
            <strong>{strip.ink?.label else "Second run"}</strong>" in {strip.solvent.name}"
          </span>
          <small class.crowding={stage == :crowding}>{status_of(stage)}</small>
        </p>
      } else {
        for solvent in Solvent.all {
          <button
            class="solvent {solvent.name}"
            aria-label="{solvent.label} in {@name}"
            on.click={game.spot(number, solvent)}
          >
            {solvent.label}
          </button>
        }
      }
    </div>
  </div>
}

// Each upgrade gets a new button, so the second half of a double click can't buy the next one.
view ForSale(upgrade: Upgrade) {
  <div class="station" tabindex="-1">
    <div class="offer" class.affordable={game.coins >= upgrade.price}>
      <Icon name={if upgrade == :broad_nib { icons.pen_tool } else { icons.beaker }}/>
      <strong>{upgrade.label}</strong>
      <small>{upgrade.benefit}</small>
    </div>
    <div class="ledge">
      <button
        key={upgrade}
        class="buy small"
        disabled={game.coins < upgrade.price}
        aria-label="Buy {upgrade.label.lower_ascii()} for {upgrade.price} coins"
        on.click={game.buy(upgrade)}
      >
        "Buy "<Coins count={upgrade.price}/>
      </button>
    </div>
  </div>
}

fn status_of(stage: Stage) -> Str {
  if game.is_paused and stage == :climbing { "paused" } else { stage.label }
}
