// The button that takes back the last slip.
import icons { Icon }
import ../game
import ../rules/workshop { Discard, letter_of }

pub view PutBackButton() {
  live tip = game.workshop.last_discard.map(discard => "Put back {name_of(discard)}")

  <button class="put-back ghost" disabled={@tip is none} data-tip={@tip} on.click={game.put_back()}>
    <Icon name={icons.undo_2}/>"Put back"
  </button>
}

fn name_of(discard: Discard) -> Text {
  match discard {
    :strip(jar, _) => "the strip from jar {jar + 1}"
    :cutting(_, _) => "the cutting"
    :bottle(number, _) => "bottle {letter_of(number)}"
  }
}
