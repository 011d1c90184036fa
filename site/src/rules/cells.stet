// Splits a line into its cells. It refuses nothing, and misreading.stet judges what it has found.
must not panic

import unicode
import ./length { Unit, Width }
import ./tag

// It has no `separator` if its cells have only spaces between them. The `pieces` are the line as
// it's first cut, and the `cells` are those without their quotes or the comma before a note.
pub type Line {
  pub readonly text: Str,
  pub readonly separator: Ascii?,
  pub readonly pieces: List<Text>,
  pub readonly cells: List<Text>,
  opening: List<Text>,  // The cells before the first pause, going by spaces alone.
}

pub fn Line.new(text: Str) -> Line {
  (start, rest) = cut_at_pause(text)
  opening = split_at_spaces(start)

  // What follows the tag separates all the cells, so a note or a decimal can hold other marks. But
  // with no-break spaces between the cells, that mark is in the note.
  if mark_after_tag(text) is some(mark) and not are_coral(opening) {
    pieces = text.split(mark).list().map(piece => Text(piece))
    return Line { text, separator: mark, cells: pieces.map(it => unquoted(it)), pieces, opening }
  }

  pieces = if rest.is_empty() { copy opening } else { split_at_spaces(text) }
  cells = if opening.size == 3 and note_after(start, rest) is some(note) {
    opening + unicode.words(note).map(word => Text(word))
  } else {
    copy pieces
  }

  Line { text, separator: none, pieces, cells, opening }
}

// Whether it starts with a tag, a distance and a width that have only spaces between them.
pub fn Line.opens_with_coral(self) -> Bool { are_coral(@opening) }

fn are_coral(cells: [Text]) -> Bool {
  [name, distance, width, ..] = cells else return false
  is_distance = length.parse(distance, :meters) is not none and not distance.starts_with(",")
  tag.parse(name) is not none and is_distance and read_width(width) is :measured(_) | :unmeasured
}

// The cells that it would have if `mark` were its separator, or none if it lacks that mark.
pub fn Line.columns(self, mark: Ascii) -> List<Text>? {
  if @separator == mark { return @cells }
  if not @text.has(mark) { return none }
  @text.split(mark).list().map(piece => unquoted(piece))
}

// What a cell says, if it's taken for the width. Only the first two can be a coral's.
pub type WidthCell = measured(Width) | unmeasured | zero | too_large | no_number

pub fn read_width(cell: Str) -> WidthCell {
  // A comma may set off the note, as it may after a number.
  marks = cell.trim_suffix(",")
  if marks.starts_with("?") and marks.bytes.all(c => c == '?') { return :unmeasured }
  if length.parse(cell, :centimeters) is some(number) {
    return :measured(Width.of(number) else return :zero)
  }

  if length.is_number(cell) { :too_large } else { :no_number }
}

fn mark_after_tag(text: Str) -> Ascii? {
  (_, indented) = unicode.split_prefix_where(text, c => c == ' ')
  (_, after_tag) = unicode.split_prefix_where(indented, c => c is not ' ' | '\t' | ',' | ';' | '|')
  match try after_tag.bytes.first_where(c => c != ' ') {
    '\t' => '\t'
    ',' => ','
    ';' => ';'
    '|' => '|'
    else => none
  }
}

// An empty cell is kept, since leaving it out would slide a width into the place of a distance.
fn unquoted(piece: Str) -> Text { unicode.trim(piece).trim_prefix(`"`).trim_suffix(`"`) }

// A pause is a tab, a semicolon, or a comma that can't be a decimal mark. This returns what's
// before the first one, and the rest, which starts with it.
pub fn cut_at_pause(text: Str) -> (Str, Str) {
  for at, c in text.bytes {
    if c is '\t' | ';' or (c == ',' and not may_be_decimal_mark(text.bytes, at)) {
      start = text.first_bytes(at)
      return (start, text.trim_prefix(start))
    }
  }

  (text, "")
}

// It comes before a digit, in a number that has no point or unit yet.
fn may_be_decimal_mark(text: [u8], at: Size) -> Bool {
  proved require at < text.size

  before_digits = text[..at].last_where(c => c is not '0'..='9' | ',') else ' '
  text.get(at + 1) is some('0'..='9') and before_digits is not '.' | '?' | 'm' | 'M'
}

// A comma or a semicolon sets off the note if it touches the width, which ends `start`. An M
// before it could start the note itself.
fn note_after(start: Str, rest: Str) -> Str? {
  note = try (rest.strip_prefix(",") else rest.strip_prefix(";"))
  last = try unicode.words(start).last()
  if last != "M" and start.ends_with(last) { note } else { none }
}

// A unit stays with its number.
fn split_at_spaces(text: Str) -> List<Text> {
  var cells = List<Text>()
  words = unicode.words(text)
  for at, word in words {
    follows_number = cells.size is 2 | 3 and ends_in_digit(cells[cells.size - 1])
    may_start_note = cells.size == 3 and (word == "M." or is_meters_or_genus(words[at..]))
    if follows_number and not may_start_note and unit_in(word) is some(symbol) {
      cells[cells.size - 1].add(symbol)
    } else {
      cells.push(word)
    }
  }

  cells
}

fn unit_in(word: Str) -> Str? {
  symbol = without_punctuation(word)
  if Unit.all.any(unit => symbol.equals_no_case_ascii(unit.symbol)) { symbol } else { none }
}

// After a width, the M of "M cavernosa" is short for a genus, but that of "M pale" is meters.
pub fn is_meters_or_genus(words: [Str]) -> Bool { words is ["M" | "m.", _, ..] }

pub fn without_punctuation(word: Str) -> Str { unicode.trim_where(word, c => c is ',' | ';' | '.') }

pub fn ends_in_digit(text: Str) -> Bool { text.bytes.last() is some('0'..='9') }
