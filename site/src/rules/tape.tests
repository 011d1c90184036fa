fn corals(list: Str) -> List<Coral> { rows.corals_in(rows.read_rows(list)) }

fn guess_length(colonies: [Coral], sightings: [Coral]) -> Int {
  guess(colonies, sightings, true).length
}

test "a reversed tape counts from its other end" {
  expect Tape { length: 30_000, is_reversed: true }.convert(4200) == 25_800
  expect Tape { length: 30_000, is_reversed: false }.convert(4200) == 4200
}

test "legible tags give the length, even if no coral is near the end" {
  colonies = corals("1 20 9\n2 24 9\n3 28 9\n4 29 9")
  expect guess_length(colonies, corals("1 29.8 9\n2 25.9 9\n3 21.9 9\n4 3 9")) == 50_000
}

test "without tags that agree, the farthest row is rounded up" {
  colonies = corals("1 2 9\n2 24 9\n?? 2 9")
  expect guess_length(colonies, corals("1 2 9\n2 25.1 9")) == 30_000
  expect guess_length(colonies, corals("?? 2 9\n?? 2 9")) == 25_000
  expect guess_length([], []) == 5000
}

test "tags that nearly agree meet in the middle" {
  expect guess_length(corals("1 2 9\n2 10 9"), corals("1 27.8 9\n2 20.2 9")) == 30_000
}

test "a tag that's registered in two places has no say, whichever comes first" {
  colonies = corals(each("1 2 9\n2 10 9\n2 14 9", "1 2 9\n2 14 9\n2 10 9"))
  expect guess_length(colonies, corals("1 20 9\n2 12 9")) == 20_000
}

type Decimeters = Int where 0 <= it <= 500
type Spelling = bare | zeros | dashed

fn Spelling.write(self, number: Int) -> Text {
  match self {
    :bare => "1{number}"
    :zeros => "001{number}"
    :dashed => "1-{number}"
  }
}

// Each colony is at its `mark`, and the tape goes on for `beyond` after the last.
test "two whole tags give the length of any tape to 10 cm, however they're spelled" (
  seen: [(Decimeters, Spelling, Spelling); 2],
  beyond: Decimeters,
) {
  prefix = each("", "B", "A-", "A_")
  whole = max(seen[0].0, seen[1].0) + beyond
  var register = "", slate = ""
  for number, (mark, last_year, today) in seen {
    register += "{prefix}{last_year.write(number)} {10 * mark}cm 9\n"
    slate += "{prefix}{today.write(number)} {10 * (whole - mark)}cm 9\n"
  }

  expect (guess_length(corals(register), corals(slate)) - 100 * whole).abs() <= 100
}

test "tags that only agree without their dashes don't give the length" {
  colonies = corals("1-12 12 9\n2-34 20 9")
  expect guess(colonies, corals("11-2 38 9\n23-4 30 9"), true).is_rough
  expect guess_length(colonies, corals("112 38 9\n2-034 30 9")) == 50_000
}

// With so few, most lists repeat a tag, and many tags agree on the length.
type Choice = Int where 0 <= it <= 2
data Line { number: Choice, spelling: Spelling, is_moved: Bool }

fn written(lines: [Line], mark: Int) -> List<Coral> {
  corals(
    lines.map(it => "{it.spelling.write(it.number)} {mark + 3 * Int(it.is_moved)} 9").join("\n")
  )
}

fn once_each(lines: [Line]) -> List<Line> {
  [0, 1, 2].filter_map(number => {
    same = lines.filter(it => it.number == number)
    first = try same.first()
    if same.all(it => it.is_moved == first.is_moved) {
      Line { ..first, spelling: :bare }
    } else {
      none
    }
  })
}

test "a tag counts once however it's written, and not at all if its rows differ in distance" (
  register: List<Line>,
  slate: List<Line>,
) {
  expect length_from_tags(written(register, 10), written(slate, 20))
    == length_from_tags(written(once_each(register), 10), written(once_each(slate), 20))
}

// The first two don't agree with each other, but both agree with the third.
test "repeating a line anywhere never changes the length that the tags give" (
  picked: [[Choice; 3]; 2],
  repeated: Choice,
  at: Choice,
) {
  other = each(10, 12)
  [register, slate] = picked.map(numbers => {
    corals(numbers.map(it => "{["1-12", "11-2", "112"][it]} 10 9").join("\n") + "\n7 {other} 9")
  }) else panic("there are two lists")

  expected = length_from_tags(register, slate)
  expect length_from_tags(register[..at] + [register[repeated]] + register[at..], slate) == expected
  expect length_from_tags(register, slate[..at] + [slate[repeated]] + slate[at..]) == expected
}

fn lined_up(register: Str, slate: Str, is_reversed: Bool = false) -> Tape {
  found = anchors.find(rows.read_rows(register), rows.read_rows(slate), is_reversed)
  Tape { length: 60_000, is_reversed, anchors: found }
}

test "a lined-up tape goes in proportion between its anchors, and by the nearest outside them" {
  tape = lined_up("1 0 9\n2 10 9\n3 20 9\n4 30 9", "1 0.2 9\n2 10.5 9\n3 22.5 9\n4 32.7 9")
  (mark, place) = each((0, -200), (200, 0), (16_500, 15_000), (22_500, 20_000), (42_700, 40_000))
  expect tape.place_of(mark) == place and tape.mark_of(place) == mark
}

test "it works to the nearest millimeter" {
  tape = lined_up("1 0 9\n2 1 9\n3 2 9", "1 0 9\n2 1.4 9\n3 2.8 9")
  expect [1, 2, 1399].map(mark => tape.place_of(mark)) == [1, 1, 999]
  expect [1, 2, 999].map(place => tape.mark_of(place)) == [1, 3, 1399]
}

test "a reversed tape is lined up too" {
  tape = lined_up(
    "1 5 9\n2 15 9\n3 25 9\n4 35 9",
    "1 45 9\n2 34.6 9\n3 23 9\n4 12.6 9",
    is_reversed: true,
  )
  (mark, place) = each((50_000, 0), (34_600, 15_000), (28_800, 20_000), (-400, 48_000))
  expect tape.place_of(mark) == place and tape.mark_of(place) == mark
}

test "two anchors don't line it up" {
  tape = lined_up("1 0 9\n2 10 9", "1 1 9\n2 11 9")
  expect tape.anchors.all.size == 2 and tape.place_of(1000) == 1000 and tape.mark_of(0) == 0
}
