import ../rules/survey { Survey }

test "the route says when its marks rest on a blind guess at the tape's length" {
  entered = Survey {
    register: "104 10 30\n217 15 50\n555 12 9",
    slate: "104 40 30\n2?7 35 50",
    is_reversed: true,
  }

  laid = board.reconcile(entered)
  expect as_text(laid, route.plan(laid, false)).lines()[1]
    == "The tags don't show how long the tape is, so these marks suppose 40.0 m and may be far out. Enter its length."
  expect cautions(board.reconcile(Survey { ..entered, tape_length: 50_000 })) == []
  expect cautions(board.reconcile(Survey { ..entered, is_reversed: false })) == []
}
