// The page, which lays the workshop out in the order that ink passes through it.
import icons { Icon }
import widgets/dialog
import widgets/toasts
import widgets/tooltips
import ./clock
import ./commands
import ./game
import ./sound
import ./rules/workshop { Workshop }
import ./views/book { Book, BookButton }
import ./views/bottles { Bottles }
import ./views/coach { Coach }
import ./views/help { Help }
import ./views/marks { Coins }
import ./views/put_back { PutBackButton }
import ./views/rack { Rack }
import ./views/shelf { Shelf }
import ./views/tickets { Reminder, Tickets }
import ./views/tray { Tray }
import ./views/unreadable { UnreadableSave }

// Starting over asks first. The only other way to begin again is the answer to an unreadable save.
claim before game.start_over() { dialog.confirm returned true }
claim never uses game.begin_new_game except [game.start_over, game.give_up_unreadable_save]
claim never uses game.give_up_unreadable_save except [UnreadableSave]

// Time comes in steps that are too short to carry a newcomer's strip past its best.
claim before Workshop.pass_time(_, milliseconds) { milliseconds <= 1000 }

view Page() {
  if game.has_game { <Game/> } else { <UnreadableSave/> }
}

view Game() {
  <div class="workshop dark" on.keydown={commands.handle_key(event)}>
    <Masthead/>
    <main>
      <div class="wet-side">
        <Reminder/>
        <Shelf/>
        <Coach/>
        <Rack/>
      </div>
      <div class="bench">
        <Tray/>
        <Bottles/>
      </div>
      <Tickets/>
    </main>
    if game.overlay == :book { <Book/> }
    if game.overlay == :help { <Help/> }
    <dialog.ConfirmDialog/>
    <toasts.ToastList/>
    <tooltips.Tooltips/>
  </div>
}

view Masthead() {
  live pause_label = if game.is_paused { "Resume" } else { "Pause" }
  live sound_label = if sound.is_muted { "Turn sound on" } else { "Turn sound off" }

  <header class="masthead">
    <h1><span class="parted">"Colors"</span>" from Black Ink"</h1>
    <p class="purse"><Coins count={game.coins}/></p>
    <BookButton/>
    <PutBackButton/>
    <button
      class="icon ghost"
      aria-label={@pause_label}
      data-tip={@pause_label}
      data-tip-keys="P"
      on.click={game.toggle_pause()}
    >
      <Icon name={if game.is_paused { icons.play } else { icons.pause }}/>
    </button>
    <button
      class="icon ghost"
      aria-label={@sound_label}
      data-tip={@sound_label}
      on.click={sound.toggle()}
    >
      <Icon name={if sound.is_muted { icons.volume_x } else { icons.volume_2 }}/>
    </button>
    <button
      class="icon ghost"
      aria-label="How to play"
      data-tip="How to play"
      data-tip-keys="?"
      on.click={game.open(:help)}
    >
      <Icon name={icons.circle_help}/>
    </button>
  </header>
}
