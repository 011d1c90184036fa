// Works out whether another setting of the two switches would give more clear matches.
must not panic

import ./pairing
import ./tape { Tape }
import ./tolerances { least_gain }
import ./tracks { Tracks }
import ./weighing

// Those with the fewest flips come first.
pub table Change | flips_reversed: Bool | flips_lines_up: Bool {
  lining_up      | false                | true
  reversing      | true                 | false
  both           | true                 | true
}

// The count of `clear` matches supposes that the tape's length is sure.
pub data Outcome { tape: Tape, clear: Size }

pub fn Outcome.joined(self) -> Size {
  if @tape.needs_length() { 0 } else { @clear }
}

pub data Advice { change: Change, gives: Outcome, instead_of: Size }

// It goes by the tracks alone, so her decisions play no part.
pub fn suggest(tracks: Tracks, lines_up: Bool, clear_now: Size) -> Advice? {
  now = Outcome { tape: tracks.tape, clear: clear_now }
  var choices = List<Advice>(), counts = Map<(Bool, Bool), Size>()
  counts[(now.tape.is_reversed, now.tape.is_lined_up())] = clear_now
  for change in Change.all {
    is_reversed = tracks.tape.is_reversed != change.flips_reversed
    flipped = tracks.switched(is_reversed, lines_up != change.flips_lines_up)

    // With too few anchors two settings are alike, and counting is slow.
    setting = (is_reversed, flipped.tape.is_lined_up())
    gives = Outcome {
      clear: counts.get(setting) else pairing.count_clear(weighing.candidates(flipped)),
      tape: copy flipped.tape,
    }

    counts[setting] = gives.clear
    choices.push(Advice { change, gives, instead_of: now.joined() })
  }

  best(now, choices)
}

fn best(now: Outcome, choices: [Advice]) -> Advice? {
  claim if result is some(it) { choices.has(it) and it.gives.clear >= now.joined() + 2 }

  // No setting that gains two is passed over for a worse one, or for none.
  claim if not now.tape.needs_length() {
    every other in choices {
      if other.gives.joined() >= now.clear + 2 {
        result is some(it) and it.gives.joined() >= other.gives.joined()
      }
    }
  }

  worthwhile = choices.filter(it => {
    it.gives.joined() >= now.joined() + least_gain and not is_worth_a_length(now, it.gives)
  })

  if worthwhile.min_by(it => -it.gives.clear) is some(it) { return it }
  choices.first_where(it => it.change == :reversing and is_worth_a_length(it.gives, now))
}

// Whether to suggest going from an unreversed tape to one whose length she'd have to confirm.
fn is_worth_a_length(to: Outcome, from: Outcome) -> Bool {
  to.tape.needs_length() and not from.tape.is_reversed and to.clear >= from.clear + least_gain
}
