import ../rules/survey { Survey }

test "the route says when its marks rest on a blind guess at the tape's length" {
  entered = Survey {
    register: "104 10 30\n217 15 50\n555 12 9",
    slate: "104 40 30\n2?7 35 50",
    is_reversed: true,
  }

  laid = board.reconcile(entered)
  expect as_text(laid, route.plan(laid, false)).lines()[1]
    == "The tags don't show how long the tape is, so these marks suppose 40.0 m and may be far out. Enter its length."
  expect cautions(board.reconcile(Survey { ..entered, tape_length: 50_000 })) == []
  expect cautions(board.reconcile(Survey { ..entered, is_reversed: false })) == []
}

type Meters = Int where 0 <= it <= 50
type Today = legible | overgrown | missed

test "on a reversed tape, each stop is where its colony lies, or the route warns her" (
  colonies: [(Meters, Today); 4],
  beyond: Meters,
) {
  whole = (colonies.map(it => it.0).max() else 0) + beyond
  var entered = Survey { is_reversed: true }
  for number, (at, today) in colonies {
    entered.register += "1{number} {at} 9\n"
    if today == :legible { entered.slate += "1{number} {whole - at} 9\n" }
    if today == :overgrown { entered.slate += "?? {whole - at} 9\n" }
  }

  laid = board.reconcile(entered)
  stops = route.plan(laid, false)
  are_right = stops.all(stop => stop.mark + stop.colony.coral.distance == whole * length.meter)
  expect are_right or not cautions(laid).is_empty()
  if colonies.count(it => it.1 == :legible) >= 2 { expect cautions(laid) == [] }
}

fn marks(entered: Survey) -> List<Text> {
  laid = board.reconcile(entered)
  route.plan(laid, false)
    .map(it => "{mark(laid, it)}{if is_less_sure(laid, it) { "?" } else { "" }}")
}

test "only a lined-up tape rounds its marks, and is less sure of those outside its anchors" {
  missing = "550 0.4 25\n551 3 9\n552 12.345 9\n553 20 9\n554 20.001 9"
  entered = Survey {
    register: "101 3 30\n202 4 40\n303 20 20\n{missing}",
    slate: "101 2 30\n202 3 40\n303 18.5 20",
    lines_up: true,
  }

  expect marks(entered) == ["-0.6 m?", "2.0 m", "11.1 m", "18.5 m", "18.5 m?"]
  too_few = Survey { ..entered, slate: "101 3 30\n202 4 40\n3?3 20 20" }
  expect marks(too_few) == ["0.4 m", "3.0 m", "12.345 m", "20.0 m", "20.001 m"]
  expect basis(board.reconcile(too_few)) == "by the marks on today's tape"
}
