import ./survey { Survey }

fn written_in_csv(entered: Survey) -> List<Text> {
  csv.rows(as_csv(board.reconcile(entered)), ',')[1..].map(cells => cells[2])
}

test "the file has every row, whatever marks are in it" (register: List<Text>, slate: List<Text>) {
  entered = Survey { register: register.join("\n"), slate: slate.join("\n") }
  pasted = (entered.register.lines() + entered.slate.lines()).filter(line => not line.is_blank())
  expect written_in_csv(entered).map(cell => Text(csv.unescape_formula(cell)))
    == pasted.map(line => Text(line))
}

test "a row that a spreadsheet would run as a formula gets an apostrophe" {
  expect written_in_csv(Survey { slate: "=1+1\n412 3 25" }) == ["'=1+1", "412 3 25"]
}
