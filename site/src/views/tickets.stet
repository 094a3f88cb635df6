// The open orders, each of which is compared with the bottle in use.
import ./marks { Blot, Coins, Stars }
import ../game
import ../rules/advice { advise }
import ../rules/bottle { Bottle }
import ../rules/catalog { request_for }
import ../rules/dye { in_milliliters, milliliter }
import ../rules/order { Order, fair_match, stars_for }
import ../rules/workshop { letter_of }

pub view Tickets() {
  <section class="orders" aria-labelledby="orders-title" tabindex="-1">
    <h2 id="orders-title">"Orders "<small>"a match of {fair_match}% will do"</small></h2>
    for order in game.orders { <Ticket order={order} bottle={game.bottle}/> }
  </section>
}

// On a small screen the orders are out of sight of the rack, so this sums them up over it.
pub view Reminder() {
  <p class="reminder" aria-hidden="true">
    for order in game.orders {
      <span>
        <i style.background-color="{order.color()}"></i>
        "{order.shade().label}, {order.quantity() / milliliter} ml"
      </span>
    }
  </p>
}

view Ticket(order: Order, bottle: Bottle) {
  live shade = order.shade()
  live request = request_for(@shade)
  live has_dye = bottle.dyes.total() > 0
  live closeness = order.match_of(bottle)
  live advice = advise(order, bottle)

  <article class="ticket light" class.ready={@advice == :ready} aria-label={@shade.label}>
    <div class="wanted">
      <div class="sample">
        <Blot color={order.color()} seed={order.number}/>
        if @has_dye {
          <span class="yours" style.background-color="{bottle.color()}">
            <span>{letter_of(game.chosen_bottle)}</span>
          </span>
        }
      </div>
      <div>
        <h3>{@shade.label}</h3>
        <p class="terms">"{in_milliliters(order.quantity())} for "<Coins count={@shade.price}/></p>
      </div>
    </div>
    <p class="request">"“{@request.1}” "<cite>{@request.0}</cite></p>
    <div class="verdict">
      <p>
        if @has_dye {
          <span class="match">
            <strong>"{@closeness}%"</strong>" match "<Stars count={stars_for(@closeness)}/>
          </span>
        }
        <span class="advice">{@advice.sentence(order, bottle)}</span>
      </p>
      <button
        class="small"
        disabled={@advice != :ready}
        aria-label="Deliver {@shade.label}"
        on.click={game.deliver(order)}
      >
        "Deliver"
      </button>
    </div>
  </article>
}
