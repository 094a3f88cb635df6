// The button that takes back the last slip.
import icons { Icon }
import widgets/toasts
import ../game
import ../rules/workshop { Discard, letter_of }

pub view PutBackButton() {
  live tip = game.workshop.last_discard.map(discard => "Put back {name_of(discard)}")

  <button class="put-back ghost" disabled={@tip is none} data-tip={@tip} on.click={put_back()}>
    <Icon name={icons.undo_2}/>"Put back"
  </button>
}

fn name_of(discard: Discard) -> Text {
  match discard {
    :strip(jar, _) => "the strip from jar {jar + 1}"
    :cutting(_, _) => "the cutting"
    :bottle(number, _) => "bottle {letter_of(number)}"
  }
}

// A thing that couldn't go back to its own place has to be pointed out.
fn put_back() {
  discard = copy game.workshop.last_discard else return
  place = game.put_back() else return
  toasts.show(match discard {
    :strip(home, _) if place != home =>
      "Jar {home + 1} is taken, so the strip is in jar {place + 1}."
    :cutting(home, _) if place != home =>
      "Its place is taken, so the cutting is in place {place + 1} of the tray."
    :bottle(home, _) if place != home =>
      "Bottle {letter_of(home)} isn't empty, so it's all in bottle {letter_of(place)}."
    else => return
  })
}
