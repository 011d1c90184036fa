import ./example
import ./helpers { Choice, Sample, write }
import ./survey { Survey, Verdict }

fn tags(laid: Board, side: Side, wanted: Standing) -> Text {
  found = laid.tracks.placed(side).filter(it => standing(laid, it.spot) == wanted)
  found.map(it => it.coral.tag).join(" ")
}

fn holds(laid: Board, sighting: Size) -> List<Hold> {
  ranked(laid, Spot { side: :slate, index: sighting }).map(it => hold_on(laid, it))
}

test "the example comes out the same from either end of the tape" {
  laid =
    board.reconcile(each(example.transect, Survey { ..example.laid_backward, is_reversed: true }))
  expect tags(laid, :register, :clear) == "104 117 123 152 240 309 402 460"
  expect tags(laid, :register, :doubtful) == "211 217 263 326 358 371"
  expect tags(laid, :register, :missing) == "138 305 415 433"
  expect tags(laid, :slate, :extra) == "590"
  expect queue(laid).map(it => it.coral.tag) == ["21?", "268", "???", "371", "358"]
}

test "each awkward case waits for its own reason" {
  laid = board.reconcile(example.transect)
  expect holds(laid, 4)
    == [:tied(Link { colony: 6, sighting: 4 }), :tied(Link { colony: 5, sighting: 4 })]
  expect holds(laid, 6) == [:weak(:wrong_digit)]
  expect holds(laid, 8) == [:weak(:few_digits), :behind(Link { colony: 12, sighting: 10 })]
  expect holds(laid, 9) == [:weak(:odd_size)]
  expect holds(laid, 10) == [:weak(:out_of_place)]
}

test "a candidate still waits when its rival has been taken" {
  laid = board.reconcile(Survey { register: "411 5 30\n412 5.4 30", slate: "41? 5.2 30\n411 5 30" })
  expect holds(laid, 0) == [:rival_gone]
}

test "a narrow lead waits" {
  laid = board.reconcile(Survey { register: "411 5 30\n412 5.5 30", slate: "41? 5.3 30" })
  expect holds(laid, 0)
    == [:narrowly_ahead(Link { colony: 0, sighting: 0 }), :behind(Link { colony: 1, sighting: 0 })]
}

test "a whole tag that turned up elsewhere is given as the reason" {
  laid = board.reconcile(Survey { register: "358 5 30", slate: "3?8 5 30\n358 12 30" })
  expect holds(laid, 0) == [:read_elsewhere(Link { colony: 0, sighting: 1 })]
}

fn paired_texts(entered: Survey) -> List<(Text, Text)> {
  laid = board.reconcile(entered)
  decisions = laid.pairing.links.map(link => laid.tracks.decision(link, :confirmed))
  decisions.map(it => (it.colony.text, it.sighting.text)).sorted()
}

test "the order of the rows never decides a match" (
  colonies: List<Sample>,
  sightings: List<Sample>,
) {
  forward = Survey { register: write(colonies), slate: write(sightings) }
  backward = Survey { register: write(colonies.reversed()), slate: write(sightings.reversed()) }
  expect paired_texts(forward) == paired_texts(backward)
}

test "the tape's length is given as the reason only if there's no other" {
  register = "411 2 30\n520 8 30\n631 12 30\n632 12.4 30"
  slate = "411 18 30\n52? 12 90\n63? 7.8 30"
  laid = board.reconcile(Survey { register, slate, is_reversed: true })
  expect holds(laid, 0) == [:no_tape_length]
  expect holds(laid, 1) == [:weak(:odd_size)]
  expect holds(laid, 2) is [:tied(_), :tied(_)]
}

test "two sightings that land on the same millimeter keep their order in the queue" {
  register = "1 0 9\n2 1 9\n3 2 9"
  slate = "1 0 9\n2 1.4 9\n3 2.8 9\n?? 2mm 9\n? 1mm 9\n4 90 9"
  laid = board.reconcile(Survey { register: "{register}\n5 0 9", slate, lines_up: true })
  expect queue(laid).map(it => "{it.coral.tag} at {it.position}") == ["? at 1", "?? at 1"]
}

test "on a lined-up tape, no decision moves a row or settles another doubt" (
  colonies: [Sample; 2],
  sightings: [Sample; 2],
  verdicts: List<(Choice, Choice, Verdict)>,
) {
  // The first two rows of each list are anchors.
  var entered = Survey {
    register: "700 5 9\n800 9 9\n{write(colonies)}\n900 15 9",
    slate: "700 5.2 9\n800 9.6 9\n{write(sightings)}\n900 16 9",
    lines_up: true,
  }

  before = board.reconcile(entered)
  expect before.tracks.tape.is_lined_up()
  for (colony, sighting, verdict) in verdicts {
    entered.decide(before.tracks.decision(Link { colony, sighting }, verdict))
  }

  after = board.reconcile(entered)
  expect after.tracks == before.tracks and after.candidates == before.candidates
  expect after.pairing.links.all(it => after.confirmed.has(it) or before.pairing.links.has(it))
}
