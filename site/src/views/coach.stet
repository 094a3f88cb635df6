// The line of guidance over the rack.
import icons { Icon }
import ../game
import ../rules/coach { guidance }

pub view Coach() {
  live words = guidance(game.workshop, game.bottle)

  <p class="coach" role="status">
    if game.is_paused {
      <span>"The ink is paused."</span>
      <button class="small primary" on.click={game.toggle_pause()}>
        <Icon name={icons.play}/>"Let it climb"
      </button>
    } else {
      <span key={@words}>{@words}</span>
    }
  </p>
}
