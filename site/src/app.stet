import widgets/toasts
import widgets/tooltips
import ./views/bottles { Bottles }
import ./game
import ./views/marks { Coins }
import ./views/tickets { Tickets }
import ./views/rack { Rack }
import ./views/shelf { Shelf }
import ./views/tray { Tray }

view Page() {
  <div class="workshop dark">
    <header class="masthead">
      <h1>"Colors from Black Ink"</h1>
      <p class="purse"><Coins count={game.coins}/></p>
    </header>
    <main>
      <div class="wet-side">
        <Shelf/>
        <Rack/>
      </div>
      <div class="bench">
        <Tray/>
        <Bottles/>
      </div>
      <Tickets/>
    </main>
    <toasts.ToastList/>
    <tooltips.Tooltips/>
  </div>
}
