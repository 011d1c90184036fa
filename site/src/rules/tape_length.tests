fn corals(list: Str) -> List<Coral> { rows.corals_in(rows.read_rows(list)) }

fn guess_length(colonies: [Coral], sightings: [Coral]) -> Int {
  guess(colonies, sightings, true).length
}

test "legible tags give the length, even if no coral is near the end" {
  colonies = corals("1 20 9\n2 24 9\n3 28 9\n4 29 9")
  expect guess_length(colonies, corals("1 29.8 9\n2 25.9 9\n3 21.9 9\n4 3 9")) == 50_000
}

test "without tags that agree, the farthest row is rounded up" {
  colonies = corals("1 2 9\n2 24 9\n?? 2 9")
  expect guess_length(colonies, corals("1 2 9\n2 25.1 9")) == 30_000
  expect guess_length(colonies, corals("?? 2 9\n?? 2 9")) == 25_000
  expect guess_length([], []) == 5000
}

test "tags that nearly agree meet in the middle" {
  expect guess_length(corals("1 2 9\n2 10 9"), corals("1 27.8 9\n2 20.2 9")) == 30_000
}

test "a tag that's registered in two places has no say, whichever comes first" {
  colonies = corals(each("1 2 9\n2 10 9\n2 14 9", "1 2 9\n2 14 9\n2 10 9"))
  expect guess_length(colonies, corals("1 20 9\n2 12 9")) == 20_000
}

type Decimeters = Int where 0 <= it <= 500
type Spelling = bare | zeros | dashed

fn Spelling.write(self, number: Int) -> Text {
  match self {
    :bare => "1{number}"
    :zeros => "001{number}"
    :dashed => "1-{number}"
  }
}

// Each colony is at its `mark`, and the tape goes on for `beyond` after the last.
test "two whole tags give the length of any tape to 10 cm, however they're spelled" (
  seen: [(Decimeters, Spelling, Spelling); 2],
  beyond: Decimeters,
) {
  prefix = each("", "B", "A-", "A_")
  whole = max(seen[0].0, seen[1].0) + beyond
  var register = "", slate = ""
  for number, (mark, last_year, today) in seen {
    register += "{prefix}{last_year.write(number)} {10 * mark}cm 9\n"
    slate += "{prefix}{today.write(number)} {10 * (whole - mark)}cm 9\n"
  }

  expect (guess_length(corals(register), corals(slate)) - 100 * whole).abs() <= 100
}

test "tags that only agree without their dashes don't give the length" {
  colonies = corals("1-12 12 9\n2-34 20 9")
  expect not guess(colonies, corals("11-2 38 9\n23-4 30 9"), true).is_length_known
  expect guess_length(colonies, corals("112 38 9\n2-034 30 9")) == 50_000
}

// With so few, most lists repeat a tag, and many tags agree on the length.
type Choice = Int where 0 <= it <= 2
data Line { number: Choice, spelling: Spelling, is_moved: Bool }

fn written(lines: [Line], mark: Int) -> List<Coral> {
  corals(
    lines.map(it => "{it.spelling.write(it.number)} {mark + 3 * Int(it.is_moved)} 9").join("\n")
  )
}

fn once_each(lines: [Line]) -> List<Line> {
  [0, 1, 2].filter_map(number => {
    same = lines.filter(it => it.number == number)
    first = try same.first()
    if same.all(it => it.is_moved == first.is_moved) {
      Line { ..first, spelling: :bare }
    } else {
      none
    }
  })
}

test "a tag counts once however it's written, and not at all if its rows differ in distance" (
  register: List<Line>,
  slate: List<Line>,
) {
  expect from_tags(written(register, 10), written(slate, 20))
    == from_tags(written(once_each(register), 10), written(once_each(slate), 20))
}

// The first two don't agree with each other, but both agree with the third.
test "repeating a line anywhere never changes the length that the tags give" (
  picked: [[Choice; 3]; 2],
  repeated: Choice,
  at: Choice,
) {
  other = each(10, 12)
  [register, slate] = picked.map(numbers => {
    corals(numbers.map(it => "{["1-12", "11-2", "112"][it]} 10 9").join("\n") + "\n7 {other} 9")
  }) else panic("there are two lists")

  expected = from_tags(register, slate)
  expect from_tags(register[..at] + [register[repeated]] + register[at..], slate) == expected
  expect from_tags(register, slate[..at] + [slate[repeated]] + slate[at..]) == expected
}
