// The scissors, which lie over a strip. This turns the pointer's and the keys' events into
// gestures, and rules/scissors.stet says what each one does.
import icons { Icon }
import widgets/floating
import ./dyes { describe, shares_of }
import ../game
import ../paint/jar
import ../rules/dye { Mix, in_milliliters }
import ../rules/light { Density, likeness }
import ../rules/order { fair_match }
import ../rules/scissors { Point, Tool }
import ../rules/strip { Mark, Span, Strip, strip_length }

const top_percent = jar.strip_top / jar.height * 100.0
const height_percent = jar.strip_height / jar.height * 100.0

fn mark_at(height: Int) -> Mark { height.clamp(0, strip_length) }

fn tool_of(event: PointerEvent) -> Tool {
  if event.touch { :finger } else if event.pen { :stylus } else { :mouse }
}

fn point_of(event: PointerEvent) -> Point {
  height = ((1.0 - event.y / event.height) * F64(strip_length)).round().to_int_clamped()
  Point { tool: tool_of(event), mark: mark_at(height), y: event.client_y }
}

pub view Blade(number: Size, strip: Strip) {
  // Only the pointer that began a cut can finish it, so a second finger does no harm.
  var pointer: Int? = none
  var last_pressed_by: Tool? = none

  live scissors = if game.scissors?.jar == number { game.scissors } else { none }
  live blade = @scissors?.blade else 50
  live span = @scissors?.span()

  fn press(event: PointerEvent) {
    if event.button != 0 or is_other_pointer(event) { return }
    @pointer = event.id
    @last_pressed_by = tool_of(event)
    game.use_scissors(number, :press(point_of(event)))
  }

  fn follow(event: PointerEvent) {
    if not is_other_pointer(event) { game.use_scissors(number, :move(point_of(event))) }
  }

  fn leave(event: PointerEvent) {
    if @pointer is none {
      game.use_scissors(number, :leave(tool_of(event), @last_pressed_by))
    }
  }

  fn release(event: PointerEvent) {
    if @pointer != event.id { return }
    @pointer = none
    game.use_scissors(number, :release)
  }

  fn abandon() {
    @pointer = none
    game.use_scissors(number, :cancel)
  }

  fn is_other_pointer(event: PointerEvent) -> Bool { @pointer is some(id) and id != event.id }

  fn handle_key(event: KeyEvent) {
    step = if event.shift { 5 } else { 1 }
    match event.key {
      "ArrowUp" => aim(@blade + step)
      "ArrowDown" => aim(@blade - step)
      "Home" => aim(0)
      "End" => aim(strip_length)
      "Enter" | " " => if not event.repeat { snip() }
      "Escape" => abandon()
      else => return
    }

    event.prevent_default()
  }

  fn aim(height: Int) {
    game.use_scissors(number, :move(Point { tool: :keys, mark: mark_at(height) }))
  }

  fn snip() {
    game.use_scissors(number, :press(Point { tool: :keys, mark: @blade }))
    game.use_scissors(number, :release)
  }

  <div
    class="reach"
    style.top="{top_percent}%"
    style.height="{height_percent}%"
    role="slider"
    tabindex="0"
    aria-label="Scissors on strip {number + 1}"
    aria-orientation="vertical"
    aria-valuemin="0"
    aria-valuemax={strip_length}
    aria-valuenow={@blade}
    aria-valuetext="{@blade} mm, {describe(strip.dyes_between(@span else around(@blade)))}"
    on.pointerdown={press(event)}
    on.pointermove={follow(event)}
    on.pointerup={release(event)}
    on.pointercancel={abandon()}
    on.pointerleave={leave(event)}
    on.blur={abandon()}
    on.keydown={handle_key(event)}
  >
    if @scissors is some(scissors) {
      if @span is some(span) {
        <div class="selection" style.bottom="{span.low}%" style.height="{span.high - span.low}%">
          <Loupe dyes={strip.dyes_between(span)}/>
        </div>
      }
      if scissors.first_cut is some(cut) { <div class="cut-line" style.bottom="{cut}%"></div> }
      <div class="cut-line" style.bottom="{scissors.blade}%"><Icon name={icons.scissors}/></div>
    }
  </div>
}

fn around(mark: Mark) -> Span { Span { low: mark_at(mark - 2), high: mark_at(mark + 2) } }

// What the cutting would hold if it were cut just now. There's no room for it between two strips,
// so it goes above the rack and its bins, or on another side if the page has been scrolled too far.
view Loupe(dyes: Mix) {
  live color = Density.of_solution(dyes, dyes.total()).color()
  live suited = game.orders.first_where(order => likeness(@color, order.color()) >= fair_match)

  <floating.Panel
    id="loupe"
    anchor={:element(".rack")}
    placement={floating.Placement { side: :top, align: :center, gap: 14, window_padding: 1 }}
  >
    // It may hide a button, so a tap on it goes no further.
    <div class="loupe" on.pointerdown={event.stop_propagation()}>
      <span class="drop" style.background-color="{@color}"></span>
      <strong>{in_milliliters(dyes.total())}</strong>
      for part in shares_of(dyes) { <small>{part}</small> }
      if @suited is some(order) { <small class="suits">"Suits {order.shade().label}"</small> }
    </div>
  </floating.Panel>
}
