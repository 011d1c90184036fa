// Reads a pasted list. Every line that isn't blank becomes a row, whether or not it makes sense.
must not panic

import ./cells { Line }
import ./length { Length, Width }
import ./misreading
import ./tag { Tag }

// It has no `width` if that wasn't measured.
pub data Coral { tag: Tag, distance: Length, width: Width?, note: Text = "" }

pub table Problem | message: Str {
  heading         | "It has no numbers, so it looks like a heading or a remark."
  run_together    | "It has a hidden line break, so it may be several rows. Retype the break."
  too_short       | "It needs a tag, a distance and a width."
  bad_tag         | "The tag should be up to 12 digits, letters or question marks."
  split_tag       | "The tag seems to have a space in it. Write it as one word."
  unclear_tag     | "The tag may have a space in it. Close it up, or else write the distance with a point or a unit, as in 12.0 or 12m."
  bad_distance    | "The distance should be a number of meters, from 0 to 1000."
  bad_width       | "The width should be a number of centimeters, above 0. Write ? if you couldn't measure it."
  unclear_unit    | "The M could be meters or start the note. Give the width's unit, as in 25cm."
  unclear_commas  | "Its commas could be decimal marks. Write decimals with a point."
}

pub type Reading = coral(Coral) | unreadable(Problem)

// A row is known by what it says, so a decision about it survives edits to the rest of its list.
// `repeat` counts the identical rows above it.
pub data RowId { text: Text, repeat: Size = 0 }

pub data Row { id: RowId, line: Size, reading: Reading }

pub fn Row.coral(self) -> Coral? {
  if @reading is :coral(coral) { coral } else { none }
}

pub fn corals_in(rows: [Row]) -> List<Coral> { rows.filter_map(row => row.coral()) }

// Whether `rows` are the lines of `list` that aren't blank, in order and byte for byte.
pub spec fn are_as_written(rows: [Row], list: Str) -> Bool {
  rows.map(row => row.id.text[..]) == list.lines().filter(line => not line.is_blank())
}

// Even identical lines have different ids, so a decision names just one row of each list.
pub spec fn have_own_ids(rows: [Row]) -> Bool {
  every later in 0..rows.size {
    every earlier in 0..later { rows[earlier].id != rows[later].id }
  }
}

pub fn read_rows(list: Str) -> List<Row> {
  claim are_as_written(result, list)
  claim have_own_ids(result)

  // A row is read from its own text, and its number is that of the line that it's on.
  claim every row in result {
    row.reading == read_line(row.id.text) and list.lines().get(row.line - 1) == row.id.text[..]
  }

  var rows = List<Row>(), seen = Map<Text, Size>()
  for index, text in list.lines() {
    invariant every row in rows { row.id.repeat < (seen.get(row.id.text) else 0) }

    if text.is_blank() { continue }
    repeat = seen.get(text) else 0
    seen[text] = repeat + 1
    rows.push(Row { id: RowId { text, repeat }, line: index + 1, reading: read_line(text) })
  }

  rows
}

// A line that has several problems is told of the first, so the order of the refusals matters.
pub fn read_line(text: Str) -> Reading {
  // No width is made up, and none is unknown unless she said so.
  claim if result is :coral(coral) {
    cell = Line(text).cells[2]
    if coral.width is some(width) {
      length.parse(cell, :centimeters) == width
    } else {
      cell.starts_with("?") and cell.bytes.all(c => c is '?' | ',')
    }
  }

  // 1. It has to be one row.
  if misreading.has_no_numerals(text) { return :unreadable(:heading) }
  if misreading.has_soft_break(text) { return :unreadable(:run_together) }

  // 2. Its cells have to be the ones that she meant. A split tag comes first, since it throws off
  // all the cells after it, and its plain signs come before the doubtful one.
  line = Line(text)
  if misreading.tag_has_space(line) { return :unreadable(:split_tag) }
  if line.cells.size < 3 { return :unreadable(:too_short) }
  if misreading.comma_could_be_decimal(line) { return :unreadable(:unclear_commas) }
  if misreading.distance_could_end_tag(line) { return :unreadable(:unclear_tag) }
  if misreading.unit_could_start_note(line) { return :unreadable(:unclear_unit) }

  // 3. Only then is a cell blamed for itself, from left to right.
  name = tag.parse(line.cells[0]) else return :unreadable(:bad_tag)
  distance = length.parse(line.cells[1], :meters) else return :unreadable(:bad_distance)
  width: Width? = match cells.read_width(line.cells[2]) {
    :measured(number) => number
    :unmeasured => none
    :zero | :too_large | :no_number => return :unreadable(:bad_width)
  }

  gap = if line.separator is none { " " } else { ", " }
  note = line.cells[3..].filter(cell => not cell.is_empty()).join(gap)
  :coral(Coral { tag: name, distance, width, note })
}
