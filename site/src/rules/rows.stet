// Reads a pasted list. Every line that isn't blank becomes a row, whether or not it makes sense.
must not panic

import unicode
import ./length { Length, Unit, Width }
import ./tag { Tag }

// It has no `width` if that wasn't measured.
pub data Coral { tag: Tag, distance: Length, width: Width?, note: Text = "" }

pub table Problem | message: Str {
  heading         | "It has no numbers, so it looks like a heading or a remark."
  run_together    | "It has a hidden line break, so it may be several rows. Retype the break."
  too_short       | "It needs a tag, a distance and a width."
  bad_tag         | "The tag should be up to 12 digits, letters or question marks."
  split_tag       | "The tag seems to have a space in it. Write it as one word."
  unclear_tag     | "The tag may have a space in it. Close it up, or else write the distance with a point or a unit, as in 12.0 or 12m."
  bad_distance    | "The distance should be a number of meters, from 0 to 1000."
  bad_width       | "The width should be a number of centimeters, above 0. Write ? if you couldn't measure it."
  unclear_unit    | "The M could be meters or start the note. Give the width's unit, as in 25cm."
  unclear_commas  | "Its commas could be decimal marks. Write decimals with a point."
}

pub type Reading = coral(Coral) | unreadable(Problem)

// A row is known by what it says, so a decision about it survives edits to the rest of its list.
// `repeat` counts the identical rows above it.
pub data RowId { text: Text, repeat: Size = 0 }

pub data Row { id: RowId, line: Size, reading: Reading }

pub fn Row.coral(self) -> Coral? {
  if @reading is :coral(coral) { coral } else { none }
}

pub fn corals_in(rows: [Row]) -> List<Coral> { rows.filter_map(row => row.coral()) }

// Whether `rows` are the lines of `list` that aren't blank, in order and byte for byte.
pub spec fn are_as_written(rows: [Row], list: Str) -> Bool {
  rows.map(row => row.id.text[..]) == list.lines().filter(line => not line.is_blank())
}

// Even identical lines have different ids, so a decision names just one row of each list.
pub spec fn have_own_ids(rows: [Row]) -> Bool {
  every later in 0..rows.size {
    every earlier in 0..later { rows[earlier].id != rows[later].id }
  }
}

pub fn read_rows(list: Str) -> List<Row> {
  claim are_as_written(result, list)
  claim have_own_ids(result)

  // A row is read from its own text, and its number is that of the line that it's on.
  claim every row in result {
    row.reading == read_line(row.id.text) and list.lines().get(row.line - 1) == row.id.text[..]
  }

  var rows = List<Row>(), seen = Map<Text, Size>()
  for index, text in list.lines() {
    invariant every row in rows { row.id.repeat < (seen.get(row.id.text) else 0) }

    if text.is_blank() { continue }
    repeat = seen.get(text) else 0
    seen[text] = repeat + 1
    rows.push(Row { id: RowId { text, repeat }, line: index + 1, reading: read_line(text) })
  }

  rows
}

pub fn read_line(line: Str) -> Reading {
  // No width is made up, and none is unknown unless she said so.
  claim if result is :coral(coral) {
    cell = split_cells(line, separator_of(line))[2]
    if coral.width is some(width) {
      length.parse(cell, :centimeters) == width
    } else {
      cell.starts_with("?") and cell.bytes.all(c => c is '?' | ',')
    }
  }

  if not has_digit(line) { return :unreadable(:heading) }
  if has_line_break(unicode.trim(line)) { return :unreadable(:run_together) }
  if starts_with_two_word_column(line) { return :unreadable(:split_tag) }
  separator = separator_of(line)
  cells = split_cells(line, separator)
  if cells.size < 3 { return :unreadable(:too_short) }
  if separator == ',' and (has_decimal_comma(line) or may_have_decimal_commas(cells)) {
    return :unreadable(:unclear_commas)
  }

  if separator is none {
    if has_split_tag(line, cells) { return :unreadable(:split_tag) }
    if has_unclear_tag(cells) { return :unreadable(:unclear_tag) }
    if has_unclear_unit(split_at_spaces(line)) { return :unreadable(:unclear_unit) }
  }

  name = tag.parse(cells[0]) else return :unreadable(:bad_tag)
  distance = length.parse(cells[1], :meters) else return :unreadable(:bad_distance)
  width = parse_width(cells[2])
  if width is none and not is_unmeasured(cells[2]) { return :unreadable(:bad_width) }

  note =
    cells[3..].filter(cell => not cell.is_empty()).join(if separator is none { " " } else { ", " })
  :coral(Coral { tag: name, distance, width, note })
}

fn parse_width(cell: Str) -> Width? { Width.of(try length.parse(cell, :centimeters)) }

// A comma may set off the note, as it may after a number.
fn is_unmeasured(cell: Str) -> Bool {
  marks = cell.trim_suffix(",")
  not marks.is_empty() and marks.bytes.all(c => c == '?')
}

// What follows the tag separates all the cells, so a note or a decimal can hold other marks. It's
// none if the cells have only spaces between them.
fn separator_of(line: Str) -> Ascii? {
  (_, indented) = unicode.split_prefix_where(line, c => c == ' ')
  (_, after_tag) = unicode.split_prefix_where(indented, c => c is not ' ' | '\t' | ',' | ';' | '|')
  mark: Ascii = match try after_tag.bytes.first_where(c => c != ' ') {
    '\t' => '\t'
    ',' => ','
    ';' => ';'
    '|' => '|'
    else => return none
  }

  // With no-break spaces between the cells, this mark is in the note.
  if starts_with_three_cells(line) { none } else { mark }
}

// An empty cell is kept, since leaving it out would slide a width into the place of a distance.
fn split_cells(line: Str, separator: Ascii?) -> List<Text> {
  mark = separator else return split_off_note(line)
  line.split(mark).list().map(cell => Text(unicode.trim(cell).trim_prefix(`"`).trim_suffix(`"`)))
}

// A comma or a semicolon may come right after the width. An M before it could start the note.
fn split_off_note(line: Str) -> List<Text> {
  (start, some(note)) = cut_at_pause(line) else return split_at_spaces(line)
  cells = split_at_spaces(start)
  ends_in_width =
    unicode.words(start).last() is some(last) and last != "M" and start.ends_with(last)
  if cells.size != 3 or start.has('\t') or not ends_in_width { return split_at_spaces(line) }
  cells + unicode.words(note).map(word => Text(word))
}

// Cuts at the first semicolon, or comma that can't be a decimal mark.
fn cut_at_pause(text: Str) -> (Str, Str?) {
  for at, c in text.bytes {
    if c == ';' or (c == ',' and not may_be_decimal_mark(text.bytes, at)) {
      return (text.first_bytes(at), text.strip_prefix(text.first_bytes(at + 1)))
    }
  }

  (text, none)
}

// It comes before a digit, in a number that has no point or unit yet.
fn may_be_decimal_mark(text: [u8], at: Size) -> Bool {
  proved require at < text.size

  before_digits = text[..at].last_where(c => c is not '0'..='9' | ',') else ' '
  text.get(at + 1) is some('0'..='9') and before_digits is not '.' | '?' | 'm' | 'M'
}

// A unit stays with its number.
fn split_at_spaces(line: Str) -> List<Text> {
  var cells = List<Text>()
  words = unicode.words(line)
  for at, word in words {
    symbol = without_punctuation(word)
    is_unit = Unit.all.any(unit => symbol.equals_no_case_ascii(unit.symbol))
    follows_number = cells.size is 2 | 3 and ends_in_digit(cells[cells.size - 1])
    may_start_note = cells.size == 3 and (word == "M." or is_meters_or_genus(words[at..]))
    if is_unit and follows_number and not may_start_note {
      cells[cells.size - 1].add(symbol)
    } else {
      cells.push(word)
    }
  }

  cells
}

fn without_punctuation(word: Str) -> Str { unicode.trim_where(word, c => c is ',' | ';' | '.') }

// After a width, the M of "M cavernosa" is short for a genus, but that of "M pale" is meters.
fn is_meters_or_genus(words: [Str]) -> Bool { words is ["M" | "m.", _, ..] }

fn has_unclear_unit(cells: [Text]) -> Bool {
  [_, _, width, ..] = cells else return false
  ends_in_digit(width) and is_meters_or_genus(cells[3..].map(cell => cell[..]))
}

fn ends_in_digit(text: Str) -> Bool { text.bytes.last() is some('0'..='9') }

// Whether quotes or spaces show that the comma in a distance or a width doesn't separate cells.
fn has_decimal_comma(line: Str) -> Bool {
  pieces = line.split(',').list()
  [1, 2].any(at => {
    next = pieces.get(at + 1) else return false
    if next.bytes.first() is not some('0'..='9') { return false }
    (spaces, whole) = unicode.split_prefix_where(pieces[at], c => c.is_space())
    if whole.strip_prefix(`"`) is some(quoted) { return not quoted.has('"') }
    (fraction, _) = unicode.split_prefix_where(next, c => not c.is_space() and c != '"')
    not spaces.is_empty() and pieces.size > 3 and length.is_number("{whole},{fraction}")
  })
}

// "412,3,4,25" could be 3.4 m and 25 cm, or 3 m and 4 cm with a fourth column.
fn may_have_decimal_commas(cells: [Text]) -> Bool {
  [_, distance, width, extra, ..] = cells else return false
  are_numbers = length.is_number(distance) and (length.is_number(width) or is_unmeasured(width))
  has_point = distance.has('.') or width.has('.')
  are_numbers and not has_point and length.parse(extra, :centimeters) is not none
}

// Numbers in a note aren't columns, unless all that's before them could be one tag, as "4 1 2"
// could.
fn has_split_tag(line: Str, cells: [Text]) -> Bool {
  columns = columns_before_numbers(line)
  if columns.is_empty() and not may_have_split_tag(cells) { return false }
  if has_unclear_tag(cells) or not starts_with_three_cells(line) { return true }
  columns.any(first => {
    unicode.words(first) is [_, second, third]
      and "{second}{third}".bytes.all(c => tag.is_numeral(c))
  })
}

// Whether it starts with a tag, a distance and a width that have only spaces between them.
fn starts_with_three_cells(line: Str) -> Bool {
  [name, distance, width, ..] = split_at_spaces(cut_at_pause(line.cut('\t').0).0) else return false
  is_distance = length.parse(distance, :meters) is not none and not distance.starts_with(",")
  tag.parse(name) is not none
    and is_distance
    and (parse_width(width) is not none or is_unmeasured(width))
}

// "A 12 3.4 25" is likelier to be tag A12 than tag A at 12 m.
fn may_have_split_tag(cells: [Text]) -> Bool {
  [name, _, _, extra, ..] = cells else return false
  not has_digit(name) and length.parse(extra, :centimeters) is not none
}

// "4 12 3.4 25" could be tag 412 at 3.4 m, or tag 4 at 12 m with a note.
fn has_unclear_tag(cells: [Text]) -> Bool {
  [_, second, _, fourth, ..] = cells else return false
  (number, _) = cut_at_pause(without_punctuation(fourth))
  second.bytes.all(c => c.is_digit()) and length.is_number(number)
}

fn starts_with_two_word_column(line: Str) -> Bool {
  split_cells(line, '\t') is [first, _, _, ..] and unicode.words(first).size == 2
}

// The first column by each separator that has a distance and a width follow it, spaces and all.
fn columns_before_numbers(line: Str) -> List<Text> {
  marks: [Ascii; 4] = ['\t', ',', ';', '|']
  marks.filter_map(mark => {
    [first, distance, width, ..] = split_cells(line, mark) else return none
    is_width = length.parse(width, :centimeters) is not none or is_unmeasured(width)
    if length.parse(distance, :meters) is not none and is_width { first } else { none }
  })
}

// Word processors and notes apps have line breaks of their own, which a text field doesn't honor.
fn has_line_break(text: Str) -> Bool {
  text.char_list().any(c => c is '\r' | '\u{b}' | '\u{c}' | '\u{85}' | '\u{2028}' | '\u{2029}')
}

fn has_digit(text: Str) -> Bool { text.bytes.any(c => c.is_digit() or c == '?') }
