// What the page shows in place of the workshop, if it opens on a save that it can't read.
import widgets/dialog
import ../game

// Escape does nothing, and the focus starts on the words, so that no stray key gives the save up.
pub view UnreadableSave() {
  <dialog.AlertDialog class="light" aria-labelledby="unreadable-title" on.close={}>
    <h2 id="unreadable-title" tabindex="-1" autofocus>"Your saved game couldn't be read."</h2>
    <footer>
      <button class="primary" on.click={game.give_up_unreadable_save()}>"Start a new game"</button>
    </footer>
  </dialog.AlertDialog>
}
