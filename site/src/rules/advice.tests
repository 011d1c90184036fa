import ./board
import ./example
import ./survey { Survey }

fn advise(entered: Survey) -> Advice? {
  laid = board.reconcile(entered)
  suggest(laid.tracks, entered.lines_up, laid.clear_count())
}

test "it takes two more clear matches" {
  register = "1 0 9\n2 10 9\n3 20 9"
  expect advise(Survey { register, slate: "1 0.3 9\n2 10.5 9\n3 20.7 9" }) is none
  expect advise(Survey { register, slate: "1 0.3 9\n2 10.6 9\n3 20.7 9" })?.change == :lining_up
}

test "a tie goes to the fewest flips" {
  expect advise(Survey { ..example.laid_backward, lines_up: each(true, false) })?.change
    == :reversing
}

test "lining up by colonies that moved together gets the advice to switch it off" {
  register = "1 0 9\n2 1 9\n3 2 9\n41 10 9\n51 15 9\n61 20 9\n71 25 9\n81 30 9"
  slate = "1 1 9\n2 2 9\n3 3 9\n4? 10 9\n5? 15 9\n6? 20 9\n7? 25 9\n8? 30 9"
  expect advise(Survey { register, slate, lines_up: true })
    is some(Advice { change: :lining_up, gives: Outcome { clear: 5, .. }, instead_of: 3 })
}

test "a tape that only waits for its length isn't turned back for a few chance matches" {
  register = "11 1 9\n21 4 9\n31 9.9 9\n41 10.1 9"
  entered = Survey { register, slate: "1? 19 9\n2? 16 9\n3? 10.1 9\n4? 9.9 9" }
  expect advise(entered)
    is some(Advice { change: :reversing, gives: Outcome { clear: 4, .. }, instead_of: 2 })
  expect advise(Survey { ..entered, is_reversed: true }) is none
}

type Step = Int where 0 <= it <= 4

// The tape starts `start` steps off, and gains or loses up to two more at each colony.
test "the advice gives what it promises, no setting gives more, and it never leads back" (
  start: Step,
  bends: [Step; 5],
  hidden: Step,
  runs_backward: Bool,
  is_reversed: Bool,
  lines_up: Bool,
) {
  var entered = Survey { is_reversed, lines_up }, mark: Int = 30 * start
  for at, bend in bends {
    mark += 400 + 30 * (bend - 2)
    entered.register += "{at + 1}1 {400 * (at + 1)}cm 9\n"
    entered.slate += "{at + 1}{if at == hidden { "?" } else { "1" }} "
    entered.slate += "{if runs_backward { 2500 - mark } else { mark }}cm 9\n"
  }

  settings = Change.all.map(it => Survey {
    ..copy entered,
    is_reversed: is_reversed != it.flips_reversed,
    lines_up: lines_up != it.flips_lines_up,
  })

  now = board.reconcile(entered).pairing.links.size
  counts = settings.map(it => board.reconcile(it).pairing.links.size)
  most = counts.max() else 0
  suggested = advise(entered)
  if most >= now + 2 {
    expect suggested.map(it => (Int(it.change), it.gives.clear, it.instead_of))
      == (counts.find(most) else 0, most, now)
  } else {
    expect (suggested?.gives.joined() else 0) == 0
  }

  if suggested is some(it) { expect advise(settings[Int(it.change)])?.change != it.change }
}
