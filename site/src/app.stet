import icons { Icon }
import widgets/toasts
import widgets/tooltips
import ./views/book { Book, BookButton }
import ./views/bottles { Bottles }
import ./clock
import ./game
import ./views/marks { Coins }
import ./views/tickets { Tickets }
import ./views/rack { Rack }
import ./views/shelf { Shelf }
import ./views/tray { Tray }

view Page() {
  <div class="workshop dark">
    <header class="masthead">
      <h1>"Colors from Black Ink"</h1>
      <p class="purse"><Coins count={game.coins}/></p>
      <BookButton/>
      <button class="ghost" on.click={game.toggle_pause()}>
        if game.is_paused {
          <Icon name={icons.play}/>"Resume"
        } else {
          <Icon name={icons.pause}/>"Pause"
        }
      </button>
    </header>
    <main>
      <div class="wet-side">
        <Shelf/>
        <Rack/>
      </div>
      <div class="bench">
        <Tray/>
        <Bottles/>
      </div>
      <Tickets/>
    </main>
    if game.overlay == :book { <Book/> }
    <toasts.ToastList/>
    <tooltips.Tooltips/>
  </div>
}
