import ./helpers { decide, pairs, tie }

test "position or size can tell apart two tags that the digits can't" {
  expect pairs(tie).is_empty()
  expect pairs(Survey { ..tie, register: "411 4.0 30\n412 5.4 30" }) == ["412=41?"]
  expect pairs(Survey { ..tie, register: "411 5.0 30\n412 5.4 70" }) == ["411=41?"]
}

test "a row that was pasted twice is a tie" {
  expect pairs(Survey { register: "411 5 30", slate: "411 5 30\n411 5 30" }).is_empty()
}

test "a decision about a row that was pasted twice reaches only that copy" {
  var entered = Survey { register: "411 5 30", slate: "411 5 30\n411 5 30" }
  sighting = each(0, 1)
  decide(edit entered, 0, sighting, :confirmed)
  expect reconcile(entered).pairing.links == [Link { colony: 0, sighting }]
}

test "a reversed slate pairs up once the tape is reversed" {
  backward = Survey { register: "411 2 30\n522 11 30", slate: "522 9 30\n411 18 30" }
  expect pairs(backward).is_empty()
  expect pairs(Survey { ..backward, is_reversed: true }) == ["411=411", "522=522"]
  expect pairs(Survey { ..backward, is_reversed: true, tape_length: 25_000 }).is_empty()
}

test "a partial tag in the right place waits if the whole tag was read somewhere else" {
  expect pairs(Survey { register: "358 5 30", slate: "3?8 5 30\n358 12 30" }).is_empty()
}

test "a prefix that every tag shares isn't enough to join" {
  expect pairs(Survey { register: "CR-12 5 30", slate: "CR-?? 5 30" }).is_empty()
  expect pairs(Survey { register: "CR-12 5 30", slate: "CR-1? 5 30" }) == ["CR-12=CR-1?"]
}

test "a tie still waits when a spreadsheet has dropped the zero that growth hides" {
  first = each("042", "42")
  expect pairs(Survey { register: "{first} 5.0 30\n142 5.4 30", slate: "?42 5.2 30" }) == []
}

test "a tie still waits on a reversed tape of 25.5 m" {
  register = "100 2 30\n200 10 30\n411 5 30\n412 5.8 30"
  slate = "100 23.5 30\n200 15.5 30\n41? 20.1 30"
  expect pairs(Survey { register, slate, is_reversed: true }) == ["100=100", "200=200"]
}

test "the switch works when the two lists spell their tags differently" {
  entered = Survey { register: "42 12 30\nA-7 20 30", slate: "042 38 30\nA7 30 30" }
  expect pairs(Survey { ..entered, is_reversed: true }) == ["42=042", "A-7=A7"]
}

test "a tie still waits when one of its tags has a zero after a dash" {
  expect pairs(Survey { register: "A-012 5 30\nA-13 5.4 30", slate: "A-1? 5.2 30" }) == []
}

test "a tag joins without the zero after its dash" {
  expect pairs(Survey { register: "A-012 5 30", slate: "A-12 5 30" }) == ["A-012=A-12"]
}

test "a tie still waits when only one colony has the zeros that the sighting has" {
  (register, slate) = each(
    ("B007 5 30\nB8 5.4 30", "B00? 5.2 30"),
    ("0042 5 30\n43 5.4 30", "004? 5.2 30"),
    ("3-07 5 30\n3-8 5.4 30", "30? 5.2 30"),
  )
  expect pairs(Survey { register, slate }) == []
}

// Two rows of one list lie on either side of a row of the other, and each fits but for one digit.
test "equally good candidates wait, however their tags' zeros are written" {
  (prefix, lone_prefix) = each(("", ""), ("B", "B"), ("A-", "A"), ("T1-", "T1_"), ("3-", "3"))
  (left, right, lone) = each(("7", "8", "?"), ("12", "13", "1?"), ("?07", "0?", "7"))
  zeros = ["", "0", "000"]
  both = "{prefix}{each(zeros)}{left} 5 30\n{prefix}{each(zeros)}{right} 5.4 30"
  for padding in zeros {
    one = "{lone_prefix}{padding}{lone} 5.2 30"
    expect pairs(Survey { register: both, slate: one }) == []
    expect pairs(Survey { register: one, slate: both }) == []
  }
}

test "a tag whose zeros alone are legible still joins if its place settles it" {
  expect pairs(Survey { register: "007 5 30\n8 6 30", slate: "00? 5 30" }) == ["007=00?"]
}

test "two tags whose dashes are in different places don't join" {
  expect pairs(Survey { register: "1-12 5 30", slate: "11-2 5 30" }) == []
}

test "a partial tag doesn't join on a blind guess at the tape's length" {
  register = "411 12 30\n412 2 30\n633 38 20"
  expect pairs(Survey { register, slate: "41? 38 30", is_reversed: true }) == []
}

test "a tape that starts 0.6 m off and runs 2% long pairs up once it's lined up" {
  register = List.filled_by(52, n => "{100 + n} {950 * n}mm 30").join("\n")
  slate = List.filled_by(52, n => "{100 + n} {600 + 969 * n}mm 30").join("\n")
  expect pairs(Survey { register, slate }).is_empty()
  expect pairs(Survey { register, slate, lines_up: true })
    == List.filled_by(52, n => "{100 + n}={100 + n}")
}

test "a tie still waits when one of its rows lacks a width" {
  (both, one) = ("411 5 30\n412 {each("5.4", "5.2")} ?", "41? 5.2 30")
  expect pairs(Survey { register: both, slate: one }) == []
  expect pairs(Survey { register: one, slate: both }) == []
}

test "a rival that lacks a width can still be beaten on place or digits" {
  expect pairs(Survey { register: "411 5 30\n412 5.6 ?", slate: "41? 5 30" }) == []
  expect pairs(Survey { register: "411 5 30\n412 5.61 ?", slate: "41? 5 30" }) == ["411=41?"]
  expect pairs(Survey { register: "411 5 30\n412 5 ?", slate: "411 5 30" }) == ["411=411"]
}

test "a pair that lacks a width joins if it's well ahead of its rivals" {
  expect pairs(Survey { register: "411 5 30\n412 6 70", slate: "41? 5 ?" }) == ["411=41?"]
  expect pairs(Survey { register: "411 5 ?\n412 5 30", slate: "411 5 30" }) == ["411=411"]
}
