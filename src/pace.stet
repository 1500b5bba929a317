// Decides how far to deepen. A search up to one area rules out all those below it too, so where the
// moves grow slowly, as they do once a small window is what limits them, it pays to skip ahead.
//
// A step is the distance between two areas that a tray could have.

// A leap aims to multiply the moves by this, or by more if that reaches the last step.
const usual_growth = 5.0
const final_growth = 16.0

// Once a figure may fill half of the window, it's mostly the window that limits it, and all the
// area that's left only multiplies the moves by about this.
const crowded_growth = 8

// A leap is abandoned if it takes this many times the moves that were expected.
const patience = 4
const least_allowance = 500

// A guess can be far beyond any real search, and is then as good as this.
const endless = 1 << 50

// This is added to each count of moves, since the ratio of two tiny ones says nothing.
const noise = 4

pub type Pace {
  moves: Int = 0,   // those of the last search that was finished
  rate: F64 = 1.0,  // the logarithm of how much they grew by in each step
  max_steps: Int = 1,
  steps_until_crowded: Int?,  // This is none once that leap has been tried.
}

pub fn Pace.new(steps_until_crowded: Int) -> Pace { Pace { steps_until_crowded } }

// A search that's so many steps past what's ruled out, and the moves that it's expected to take.
pub data Leap { steps: Int, expected: Int, is_crowded: Bool = false }

// Returns the most moves that the leap is worth.
pub fn Leap.allowance(self) -> Int? {
  // The next area has to be searched whatever it takes, so the search always gets somewhere.
  claim @steps > 1 or result is none

  if @steps > 1 { max(patience * @expected, least_allowance) } else { none }
}

pub fn Pace.next_leap(edit self, steps_left: Int) -> Leap {
  require steps_left > 0
  claim 1 <= result.steps <= steps_left

  steps = if steps_left <= @steps_within(final_growth) {
    steps_left
  } else {
    min(max(@steps_within(usual_growth), 1), steps_left)
  }

  growth = (@rate * F64(steps)).exp()
  expected = (F64(@moves + noise) * growth).to_int_clamped(1, endless)
  if @steps_until_crowded is some(roomy) and roomy < steps < steps_left {
    @steps_until_crowded = none
    return Leap { steps: steps_left, expected: crowded_growth * expected, is_crowded: true }
  }

  Leap { steps, expected }
}

fn Pace.steps_within(self, growth: F64) -> Int {
  if @rate <= 0.0 { return @max_steps }
  min((growth.ln() / @rate).to_int() else @max_steps, @max_steps)
}

// Another tactic has been adopted, which should take `expected` moves for that leap.
pub fn Pace.revise(edit self, leap: Leap, expected: Int) {
  @moves = @moves.mul_div(expected, leap.expected, :half_even) else panic("the moves only fall")
}

pub fn Pace.finish(edit self, leap: Leap, moves: Int) {
  @rate = max((F64(moves + noise) / F64(@moves + noise)).ln() / F64(leap.steps), 0.0)
  @moves = moves
  @max_steps = 2 * leap.steps
  @steps_until_crowded = @steps_until_crowded.map(steps => steps - leap.steps)
}

pub fn Pace.abandon(edit self, leap: Leap) { @max_steps = min(@max_steps, leap.steps / 2) }
