import unicode

const plain = Coral { tag: "4?2", distance: 3400, width: 250 }

test "cells can be separated in any of the usual ways" {
  line = each(
    "4?2 3.4 25",
    "  4?2    3.4 m   25 cm ",
    "4?2\t3.4\t25\t",
    "4?2,3.4,25",
    "#4?2 , 3.4m, 25cm",
    "4?2; 3,4; 25",
    "4?2 3,4 25",
    "4?2 | 3.4 | 25",
    `"4?2","3.4","25"`,
    "4?2\u{a0}3.4\u{a0}25",
  )
  expect read_line(line) == :coral(plain)
}

test "whatever follows the width is a note" {
  line = each("4?2 3.4 25 pale, 5 cm scar", "4?2, 3.4, 25, pale, 5 cm scar")
  expect read_line(line) == :coral(Coral { ..plain, note: "pale, 5 cm scar" })
}

test "a row that can't be read says why" {
  expect read_line("Tag, Distance, Width") == :unreadable(:heading)
  expect read_line("412 3.4") == :unreadable(:too_short)
  expect read_line("4*2 3.4 25") == :unreadable(:bad_tag)
  expect read_line(each("412 3.? 25", "412 -3 25", "412 1001 25")) == :unreadable(:bad_distance)
  expect read_line(each("412 3.4 big", "412 3.4 0")) == :unreadable(:bad_width)
}

test "a row is never guessed at" {
  expect read_line("412,3,4,25") == :unreadable(:unclear_commas)
  expect read_line("A 12 3.4 25") == :unreadable(:split_tag)
  expect read_line("412\t\t25\t12") == :unreadable(:bad_distance)
  expect read_line("\t3\t25\t12") == :unreadable(:bad_tag)
}

test "rows keep their text and line numbers, and identical rows are told apart" {
  rows = read_rows(" 412  3.4 25\r\n\r\nsmudge\r\n 412  3.4 25")
  expect rows.map(row => row.line) == [1, 3, 4]
  expect rows.map(row => row.id) == [
    RowId { text: " 412  3.4 25" },
    RowId { text: "smudge" },
    RowId { text: " 412  3.4 25", repeat: 1 },
  ]
}

test "any text can be pasted, and no two rows share an id" (lines: List<Text>) {
  rows = read_rows(lines.join("\n"))
  expect Set.of(rows.map(row => row.id)).size == rows.size
}

test "a row after a soft line break isn't swallowed as a note" {
  expect read_rows("411 5 30\u{2028}520 8 40").map(row => row.coral()) == [none]
}

test "whatever ends a line, the next row is read too, or she's told that it can't be" {
  ending = each("\n", "\r\n", "\r", "\u{b}", "\u{c}", "\u{85}", "\u{2028}", "\u{2029}")
  row = each("4?2 3.4 25", "4?2 3.4 25 pale").replace(" ", each(" ", "\t", ",", ";", "|"))
  rows = read_rows("{row}{ending}{row}")
  expect corals_in(rows).size == 2 or rows.any(it => it.reading is :unreadable(_))
  expect corals_in(read_rows("{row}{ending}")) == corals_in(read_rows(row))
}

test "a width's unit and the note after it aren't mixed up" {
  expect read_line(each("4?2 3.4 250 mm, pale", "4?2 3.4 0.25 m, pale"))
    == :coral(Coral { ..plain, note: "pale" })
  expect read_line("4?2 3.4 25 cm M cavernosa") == :coral(Coral { ..plain, note: "M cavernosa" })
}

test "an M that could be meters or a genus isn't guessed at" {
  expect read_line(each("4?2 3.4 25 M cavernosa", "4?2 3.4 0.25 m. pale")) is :unreadable(_)
}

test "a width is read as it's written, in any unit and before any note" {
  width = each("25.5", "25,5", "25.5cm", "25.5 CM", "255mm", "255 mm", "0.255m", "0.255 m")
  pause = each("", ",", ";")
  note = each("", "pale", "M. cavernosa", "mostly dead", "5 cm scar")
  reading = read_line("4?2 {each("3.4", "3.4 m", "3.4 M")} {width}{pause} {note}")
  expect reading == :coral(Coral { ..plain, width: 255, note })
}

test "a spreadsheet's tag that has a space doesn't give the distance" {
  expect read_line("T1 12\t3.4\t25") == :unreadable(:split_tag)
}

test "in a row with columns, the distance and the width only come from their own" {
  name = each("412", "A 12", "T1 12", "4 12", "? 12", "4? 2", "# 12", "4 1 2", "Reef 2 14")
  (distance, width) = (each(3000, 3400), each(250, 255))
  (meters, centimeters) = (F64(distance) / 1000.0, F64(width) / 10.0)
  cells: List<Text> = [name, bare(meters), bare(centimeters), each("", "pale", "8")]
  reading = read_line(cells.join(each("\t", ",", ", ", ";", " | ")))
  if reading is :coral(coral) { expect coral.distance == distance and coral.width == width }
  if name == "412" { expect reading is :coral(_) | :unreadable(:unclear_commas) }
}

fn bare(number: F64) -> Text { number.to_fixed(1).without_trailing_zeros() }

test "the second half of a split tag isn't taken for the distance" {
  expect read_line(each("T1 12\t3.4\t?", "4 12 3.4 25")) is :unreadable(_)
}

const split_tags = ["T1 12", "4 12", "4? 2", "A 12", "#4  012", " 4\u{a0}12"]

test "a spreadsheet's tag of two words is refused, whatever the other cells hold" {
  cells = ["", "3.4", "25", "?", "smudge", "3 m", "a, b; c"]
  line = "{each(split_tags)}{each("", "B", ".5")}\t{each(cells)}\t{each(cells)}"
  for ending in ["", "\t", "\tpale"] { expect read_line(line + ending) == :unreadable(:split_tag) }
}

test "a row of spaces whose tag is split is refused, and reads right once that's closed up" {
  name = each(split_tags)
  (distance, width) =
    (each("3", "3.0", "3,0", "3 m", "300cm"), each("25", "25.0", "25 cm", "0.25m"))
  rest = "{distance} {width}{each("", " pale", "\tpale", " 50% dead")}"
  expect read_line("{name} {rest}") is :unreadable(_)
  expect read_line("{name} {distance} {width}{each(",", ";")} pale") is :unreadable(_)
  expect read_line("{unicode.words(name).join("")} {rest}")
    is :coral(Coral { distance: 3000, width: 250, .. })
}

test "a note that starts with a number needs a distance that can't be half of a tag" {
  expect read_line("411 5 30 {each("2", "2,5", ".5", "2cm", "20270108")}")
    == :unreadable(:unclear_tag)
  line = each(
    "411 5.0 30 2 pieces",
    "411 5m 30 2 pieces",
    "411 5 m 30 2 pieces",
    "411 5 m 30 cm",
    "411 5 30 50% dead",
    "411 5 30\tpale",
    "411 5 30\tpale\t2",
    "411\t5\t30\t2",
  )
  expect read_line(line) is :coral(Coral { tag: "411", distance: 5000, width: 300, .. })
}

const unmeasured = Coral { tag: "411", distance: 5100, width: none }

test "a width that's only question marks wasn't measured, and may have a note" {
  note = each("", "under a ledge", "M cavernosa", "2 pieces", "?")
  cells: List<Text> = ["411", each("5.1", "5.1 m"), each("?", "??", "???"), note]
  expect read_line(cells.join(each(" ", "\t", ",", ", ", ";", " | ")))
    == :coral(Coral { ..unmeasured, note })
}

test "a comma or quotes don't spoil a question mark" {
  expect read_line(each("411 5.1 ?, pale", `"411","5.1","?","pale"`))
    == :coral(Coral { ..unmeasured, note: "pale" })
}

test "a width that's partly hidden or left out is unreadable, and so is a hidden distance" {
  expect read_line("411 5 {each("2?", "?2", "?.?", "?cm", "0", ",")}") == :unreadable(:bad_width)
  expect read_line(each("411,5,", "411\t5\t\t?")) == :unreadable(:bad_width)
  expect read_line(each("411 5", "411 ?")) == :unreadable(:too_short)
  expect read_line(each("411 ? 30", "411 ? ?", "411 5.? ?")) == :unreadable(:bad_distance)
}

test "a question mark that may be part of the distance isn't taken for the width" {
  expect read_line("4 12 ? 25") == :unreadable(:unclear_tag)
  expect read_line("412,3,?,25") == :unreadable(:unclear_commas)
}

test "a split tag in columns isn't given a width that wasn't measured" {
  cells: List<Text> = [each("T1 12", "4 12", "A 12", "4 1 2"), each("3", "3.4"), "?"]
  expect read_line(cells.join(each("\t", ",", ", ", "; ", " | "))) is :unreadable(_)
}

test "a question mark after a width is still a note" {
  expect read_line("4 12 3.4 ?")
    == :coral(Coral { tag: "4", distance: 12_000, width: 34, note: "?" })
  expect read_line("412,3,4,?")
    == :coral(Coral { tag: "412", distance: 3000, width: 40, note: "?" })
}

// A spreadsheet quotes a cell that has a comma, and she puts a space after each one that she types.
test "a row of commas is refused if its distance or width has a decimal comma, and else is read" {
  (distance, at) = each(("5", 5000), ("5.1", 5100), ("5,1", 5100), ("5,1 m", 5100), ("5m", 5000))
  (width, wide) =
    each<(Str, Width?)>(("30", 300), ("30.5", 305), ("30,5", 305), ("1,2 m", 1200), ("?", none))
  has_comma = distance.has(',') or width.has(',')
  (separator, quote) = each((",", `"`), (", ", `"`), (", ", ""))
  for note in ["", "?", "pale", "pale, broken", "2 pieces", "50% dead"] {
    cells = ["411", distance, width, note].filter(cell => not cell.is_empty())
    line = cells.map(cell => if cell.has(',') { "{quote}{cell}{quote}" } else { Text(cell) })
    expect read_line(line.join(separator))
      == if has_comma {
        :unreadable(:unclear_commas)
      } else {
        :coral(Coral { tag: "411", distance: at, width: wide, note })
      }
  }
}

test "a cell that's no number is blamed for itself, and not on the commas" {
  word = each("Porites", "T1", "", "5 or 6")
  rest = each("30", "5,30", "5,30,pale")
  expect read_line("411,{word},{rest}") == :unreadable(:bad_distance)
  expect read_line("411,5,{word},{rest}") == :unreadable(:bad_width)
}

test "a comma that quotes or spaces don't mark as a decimal still separates cells" {
  line = each("411, 5,30", "411, 5,30.0, pale", "411, 5, 30,50% dead", `"411,5,30"`, `411,"5",30,?`)
  expect read_line(line) is :coral(Coral { distance: 5000, width: 300, .. })
}

test "a decimal comma is refused whatever follows it in its cell" {
  line = each(`411,5,"1,2m across"`, `411,5.1,"1,2?"`, `411," 5,1",?`, "411, 5.1, 1,2 m across")
  expect read_line(line) == :unreadable(:unclear_commas)
}

table Word | text: Str {
  plain    | "pale"
  number   | "12"
  length   | "3.5cm"
  unknown  | "?"
}

table Gap         | text: Str {
  space           | " "
  comma           | ","
  comma_and_space | ", "
  semicolon       | "; "
  bar             | " | "
}

test "whatever follows a tag, a distance and a width is their note" (
  first: Word,
  rest: List<(Gap, Word)>,
) {
  note = first.text + rest.map(((gap, word)) => gap.text + word.text).join("")
  for name in ["411", "A"] {
    for (width, wide) in [
      ("30", some(Width(300))), ("30.5", 305), ("30cm", 300), ("0,3 m", 300), ("?", none),
    ] {
      for pause in [" ", ", ", "; ", ";", ","] {
        // The comma of "30,12" is a decimal mark, and a whole distance could be half of the tag.
        is_number = first is :number | :length
        if is_number and pause == "," and width == "30" { continue }
        for distance in if is_number or first == :unknown { ["5.0", "5m"] } else { ["5.0", "5"] } {
          expect read_line("{name} {distance} {width}{pause}{note}")
            == :coral(Coral { tag: name, distance: 5000, width: wide, note })
        }
      }
    }
  }
}

test "a split tag is refused, however its note is set off" {
  numbers =
    each(" 3.4 25", " 3.4,25", " 3.4, 25", " 3.4;25", ", 3.4, 25", "; 3.4; 25", " m, 3.4, 25")
  start = "{each("4 12", "T1 12", "A 12")}{numbers}"
  expect read_line(start + each("", " pale", ", pale", ",pale", ";pale")) is :unreadable(_)
}

test "a comma after the width doesn't change what an M means" {
  expect read_line(each("4?2 3.4 25, M cavernosa", "4?2 3.4 25.0;M cavernosa"))
    == :coral(Coral { ..plain, note: "M cavernosa" })
  expect read_line("4?2 3.4 25 M,cavernosa") == :coral(Coral { ..plain, note: "M,cavernosa" })
  expect read_line("4?2 3.4 0.25 M, pale") == :coral(Coral { ..plain, note: "pale" })
  expect read_line("4?2 3.4 25 M cavernosa 1, 2, 3") == :unreadable(:unclear_unit)
}

test "no-break spaces before a note are spaces" {
  expect read_line("4?2\u{a0}3,4\u{a0}25,0, pale") == :coral(Coral { ..plain, note: "pale" })
}

test "a width whose comma may or may not start the note isn't guessed at" {
  expect read_line("411 5.1 {each("30,12,13", "1,2meters", "30,5?")}") is :unreadable(_)
}
