// With so few, most lists have identical rows.
table Line | text: Str {
  first    | "41? 5 30"
  second   | "??? 7 20"
  blank    | ""
}

fn write(lines: [Line]) -> Text { lines.map(line => line.text).join("\n") }

fn ids(list: Str) -> List<RowId> { rows.read_rows(list).map(row => row.id) }

test "every other row is followed when a line is retyped, and all are when it's put back" (
  above: List<Line>,
  retyped: Line,
  below: List<Line>,
) {
  before = "{write(above)}\n{retyped.text}\n{write(below)}"
  after = "{write(above)}\nsmudge\n{write(below)}"
  (there, back) = (Edit(before, after), Edit(after, before))
  followed = ids(before).map(id => there.follow(id))
  expect followed.filter(id => ids(after).has(id)) == ids(after).filter(id => id.text != "smudge")
  for at, row in rows.read_rows(before) {
    now = rows.read_rows(after).first_where(it => it.line == row.line)
      else panic("no line has gone")
    expect (followed[at] == now.id) == (now.id.text != "smudge")
  }

  expect followed.map(id => back.follow(id)) == ids(before)
}

test "a copy that's added just below a row leaves that row its id" {
  id = RowId { text: "41? 5 30" }
  expect Edit("41? 5 30", "41? 5 30\n41? 5 30").follow(id) == id
}

test "a list that's cleared and pasted again has its ids back" (lines: List<Line>) {
  list = write(lines)
  (cleared, pasted) = (Edit(list, ""), Edit("", list))
  expect ids(list).map(id => pasted.follow(cleared.follow(id))) == ids(list)
}
