// A strip of paper, and the dye that climbs it. Every grain of dye is followed by itself, so a band
// is only a crowd of grains, and scissors take whichever of them are there.
import json { Json }
import ./dye { Amount, Dye, Mix }
import ./ink { Ink, Solvent, grain_size }

// Heights are in nanometers from the foot of the strip, so that a slow dye moves in every frame.
pub const millimeter = 1_000_000
pub const strip_length = 100

// A line of the ruler, in millimeters from the foot. Scissors cut on these.
pub type Mark = Int where 0 <= it <= strip_length
pub type Height = Int where 0 <= it <= strip_length * millimeter

pub const pencil_line: Mark = 14
const solvent_depth: Mark = 8

// The paper between two cuts.
pub data Span { low: Mark, high: Mark } where low < high
pub Span is Json

pub fn Span.between(cut: Mark, other_cut: Mark) -> Span? {
  if cut == other_cut { none } else { Span { low: min(cut, other_cut), high: max(cut, other_cut) } }
}

// `lean` is a grain's place in its band, from the tail to the head.
pub type Lean = Int where -300 <= it <= 300

// A grain is only short of its full size if it holds what was left over from an odd amount.
pub type GrainAmount = Int where 1 <= it <= grain_size
pub data Grain { dye: Dye, lean: Lean, height: Height, amount: GrainAmount = grain_size }
pub Grain is Json

// A grain that's just on a cut goes with the paper above it.
pub fn Grain.lies_in(self, span: Span) -> Bool {
  claim result == (span.low <= @height / millimeter < span.high)

  span.low * millimeter <= @height < span.high * millimeter
}

pub fn amount_in(grains: [Grain], dye: Dye) -> Amount {
  grains.sum(grain => if grain.dye == dye { Int(grain.amount) } else { 0 })
}

pub fn dyes_in(grains: [Grain]) -> Mix {
  claim every dye: Dye { result.amount(dye) == amount_in(grains, dye) }

  Mix.by(dye => amount_in(grains, dye))
}

// A piece that was cut from a strip. It's dry, so nothing in it moves.
pub data Cutting { span: Span, grains: List<Grain> }
pub Cutting is Json

pub fn Cutting.dyes(self) -> Mix {
  claim every dye: Dye { result.amount(dye) == amount_in(@grains, dye) }

  dyes_in(@grains)
}

pub type Strip {
  // A second run came from a bottle, so it has no ink.
  pub readonly ink: Ink?,
  pub readonly solvent: Solvent,
  pub readonly grains: List<Grain>,
  // How high the paper has been wetted.
  pub readonly front: Height = solvent_depth * millimeter,
  pub readonly gaps: List<Span> = [],
}
  // No dye is left hanging where the paper has been cut away.
  // allow(slow-guard): a strip has a few hundred grains, and each gap took some of them.
  claim every grain in @grains {
    every gap in @gaps { not grain.lies_in(gap) }
  }

pub Strip is Json

// Whether the strip is whole, and still has all of its ink on the pencil line.
pub spec fn Strip.is_fresh(self) -> Bool {
  @gaps.is_empty() and @front == solvent_depth * millimeter and is_one_spot(@grains)
}

spec fn is_one_spot(grains: [Grain]) -> Bool {
  every grain in grains {
    (grain.height - pencil_line * millimeter).abs() < 3 * millimeter
  }
}

// A strip with a fresh spot of ink on its pencil line.
pub fn Strip.new(ink: Ink, solvent: Solvent, is_broad: Bool = false) -> Strip {
  claim result.ink == ink and result.solvent == solvent and result.is_fresh()
  claim every dye: Dye {
    amount_in(result.grains, dye) == ink.spot(is_broad: is_broad).amount(dye) * grain_size
  }

  Strip { ink, solvent, grains: grains_of(ink.dyes(is_broad: is_broad)) }
}

// A strip with all of these dyes on its pencil line, to the microliter.
pub fn Strip.second_run(dyes: Mix, solvent: Solvent) -> Strip {
  claim result.ink is none and result.solvent == solvent and result.is_fresh()
  claim every dye: Dye { amount_in(result.grains, dye) == dyes.amount(dye) }

  Strip { ink: none, solvent, grains: grains_of(dyes) }
}

fn grains_of(dyes: Mix) -> List<Grain> {
  claim is_one_spot(result)
  claim every dye: Dye { amount_in(result, dye) == dyes.amount(dye) }

  var grains = List<Grain>()
  for done, dye in Dye.all {
    invariant every other: Dye {
      amount_in(grains, other) == if Int(other) < done { dyes.amount(other) } else { 0 }
    }

    grains.append(band(dye, dyes.amount(dye)))
  }

  grains
}

fn band(dye: Dye, amount: Amount) -> List<Grain> {
  claim is_one_spot(result)
  claim every other: Dye {
    amount_in(result, other) == if other == dye { amount } else { 0 }
  }

  count = amount.ceil_div(grain_size)
  var grains = List<Grain>()
  for rank in 0..count {
    lean = lean_at(rank, count)
    height = pencil_line * millimeter + lean * 9000
    grains.push(Grain { dye, lean, height, amount: min(amount - rank * grain_size, grain_size) })
  }

  grains
}

// Spreads a band's grains along a bell curve, in hundredths of a standard deviation. This is
// Tukey's approximation to the normal distribution's quantiles.
fn lean_at(rank: Int, count: Int) -> Lean {
  share = (F64(rank) + 0.5) / F64(count)
  (491.0 * (share.pow(0.14) - (1.0 - share).pow(0.14))).round().to_int_clamped(-300, 300)
}

// The solvent can't cross a gap, so the lowest cut is the new top of the strip.
pub fn Strip.wick_top(self) -> Mark {
  claim every gap in @gaps { result <= gap.low }
  claim result == strip_length or any gap in @gaps { result == gap.low }

  var top: Mark = strip_length
  for gap in @gaps { top = min(top, gap.low) }
  top
}

// The paper that's left, from the foot up.
pub fn Strip.pieces(self) -> List<Span> {
  var pieces = List<Span>(), low: Mark = 0
  for gap in @gaps.sorted_by(gap => gap.low) {
    if low < gap.low { pieces.push(Span { low, high: gap.low }) }
    low = max(low, gap.high)
  }

  if low < strip_length { pieces.push(Span { low, high: strip_length }) }
  pieces
}

// Solvent can't cross a gap, so whatever is above a cut stops, and nothing below one gets to it.
pub spec fn Strip.stops_at_cuts(self, later: Strip) -> Bool {
  later.gaps == @gaps and later.grains.size == @grains.size and every i, grain in @grains {
    every gap in @gaps {
      cut = gap.low * millimeter
      if grain.height >= cut { later.grains[i] == grain } else { later.grains[i].height < cut }
    }
  }
}

// The strip as it will be after this long, for a claim to compare with.
pub fn Strip.developed(self, milliseconds: u16) -> Strip {
  var strip = copy self
  strip.develop(milliseconds)
  strip
}

pub fn Strip.develop(edit self, milliseconds: u16) {
  claim @grains.size == old @grains.size
  claim every i in 0..@grains.size {
    @grains[i].dye == (old @grains)[i].dye and @grains[i].height >= (old @grains)[i].height
  }

  claim every dye: Dye { amount_in(@grains, dye) == amount_in(old @grains, dye) }
  claim (old self).stops_at_cuts(self)
  claim if old @is_at_rest() { (old self).has_same_colors(self) }
  claim @ink == old @ink and @solvent == old @solvent

  // The solvent climbs at its own pace to the top or the lowest cut, and no dye outruns it.
  claim @front
    == max(old @front, min(old @front + @solvent.pace * milliseconds, @wick_top() * millimeter))
  claim every i, grain in old @grains { @grains[i].height <= max(grain.height, @front) }

  // Dye that's wet does climb, until it's within 4 mm of the top.
  claim if milliseconds > 0 and @front >= solvent_depth * millimeter {
    every i, grain in old @grains {
      if grain.height < min(@front, (@wick_top() - 4) * millimeter) {
        @grains[i].height > grain.height
      }
    }
  }

  top = @wick_top() * millimeter
  climb = @solvent.pace * milliseconds
  @front = max(@front, min(@front + climb, top))
  (solvent, front) = (@solvent, @front)
  @grains =
    @grains.map(grain => Grain { ..grain, height: grain.height_after(climb, solvent, front, top) })
}

// The solvent goes on drying off the top edge after it gets there, so every dye arrives in the end.
// They all come to rest in the last few millimeters, as muddy as they began.
fn Grain.height_after(self, climb: Int, solvent: Solvent, front: Height, top: Int) -> Height {
  // A band spreads quickly at first and slowly later, so it takes patience to part two of them.
  pace = 1000 + @lean * 26 / (front / millimeter + 4)
  stride = climb * solvent.carries(@dye) * pace / 100_000
  max(@height, min(@height + stride, min(front, @resting_place(top))))
}

fn Grain.resting_place(self, top: Int) -> Int { top - (320 - @lean) * 6000 }

// Whether the solvent and every dye but soot are just where they were.
pub spec fn Strip.has_same_colors(self, later: Strip) -> Bool {
  later.front == @front
    and later.grains.size == @grains.size
    and every i, grain in @grains { grain.dye == :soot or later.grains[i] == grain }
}

// Whether there's nothing more to watch. Soot would creep on for an hour, so it doesn't count.
pub fn Strip.is_at_rest(self) -> Bool {
  top = @wick_top() * millimeter
  @front >= top
    and @grains.all(grain => grain.dye == :soot or grain.height >= grain.resting_place(top))
}

pub table Stage | label: Str {
  climbing      | "climbing"
  waiting       | "waiting for you"
  crowding      | "crowding the edge"
  stopped       | "stopped"
  spent         | "no color left"
}

// Whether the strip is whole, and all of its dye is still below where bands begin to crowd.
pub spec fn Strip.is_clear_of_top(self) -> Bool {
  @gaps.is_empty() and every grain in @grains { grain.height < 96 * millimeter }
}

// The stage that the ink has reached. Only the workshop knows whether a strip is waiting.
pub fn Strip.stage(self) -> Stage {
  claim (result == :spent) == @grains.all(grain => grain.dye == :soot)
  claim result != :waiting
  claim if @is_clear_of_top() { result != :crowding }

  top = @wick_top() * millimeter
  colored = @grains.filter(grain => grain.dye != :soot)
  wet = colored.filter(grain => grain.height < top)
  if colored.is_empty() { return :spent }
  if wet.is_empty() { return :stopped }
  if wet.any(grain => grain.height >= grain.resting_place(top)) { :crowding } else { :climbing }
}

// The moment when the bands are as far apart as they get, just before the solvent reaches the top.
pub fn Strip.is_ripe(self) -> Bool { @front >= 90 * millimeter }

// How a spot of these dyes looks at its best.
pub fn Strip.ripened(dyes: Mix, solvent: Solvent) -> Strip {
  var strip = Strip.second_run(dyes, solvent)
  while not strip.is_ripe() { strip.develop(250) }
  strip
}

// What scissors would take from this span just now.
pub fn Strip.dyes_between(self, span: Span) -> Mix {
  spec low = span.low * millimeter
  spec high = span.high * millimeter
  claim every dye: Dye {
    result.amount(dye)
      == amount_in(@grains.filter(grain => low <= grain.height and grain.height < high), dye)
  }

  dyes_in(@grains.filter(grain => grain.lies_in(span)))
}

pub fn Strip.cut(edit self, span: Span) -> Cutting {
  spec low = span.low * millimeter
  spec high = span.high * millimeter
  claim result.span == span
  claim result.grains == (old @grains).filter(grain => low <= grain.height and grain.height < high)
  claim @grains == (old @grains).filter(grain => grain.height < low or high <= grain.height)
  claim @gaps == old @gaps + [span]
  claim (@ink, @solvent, @front) == old (@ink, @solvent, @front)
  claim every dye: Dye {
    amount_in(@grains, dye) + amount_in(result.grains, dye) == amount_in(old @grains, dye)
  }

  cutting = Cutting { span, grains: @grains.filter(grain => grain.lies_in(span)) }
  @grains = @grains.filter(grain => not grain.lies_in(span))
  @gaps.push(span)
  cutting
}
