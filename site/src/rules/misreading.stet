// The signs that a line would be misread if its cells were taken at their word. Each public
// function is one of the refusals in `rows.read_line`, and they come in that order.
must not panic

import unicode
import ./cells { Line, read_width }
import ./length
import ./tag

// A heading or a remark.
pub fn has_no_numerals(text: Str) -> Bool { not text.bytes.any(c => c.is_digit() or c == '?') }

// Word processors and notes apps have line breaks of their own, which a text field doesn't honor.
pub fn has_soft_break(text: Str) -> Bool {
  for c in unicode.trim(text).chars {
    if c is '\r' | '\u{b}' | '\u{c}' | '\u{85}' | '\u{2028}' | '\u{2029}' { return true }
  }

  false
}

// The second word of such a tag would be taken for the distance.
pub fn tag_has_space(line: Line) -> Bool {
  // A spreadsheet's tabs show where the tag ends, whatever its other cells hold.
  if line.columns('\t') is some([first, _, _, ..]) and unicode.words(first).size == 2 {
    return true
  }

  // The other signs are for a line that was split at its spaces.
  if line.separator is not none or line.cells.size < 3 { return false }
  tags = tags_by_columns(line)
  if tags.any(it => ends_in_two_numbers(it)) { return true }
  if tags.is_empty() and not is_word_and_three_numbers(line.cells) { return false }

  // Those signs may only be numbers in a note, as in "411 5.1 30 photos 12, 13, 14".
  distance_could_end_tag(line) or not line.opens_with_coral()
}

// What the tag would be by each separator that puts a distance and a width after it, as "T1 12" is
// in "T1 12, 3.4, 25". A width of zero is enough to show that the line has columns.
fn tags_by_columns(line: Line) -> List<Text> {
  marks: [Ascii; 4] = ['\t', ',', ';', '|']
  marks.filter_map(mark => {
    [first, distance, width, ..] = (try line.columns(mark)) else return none
    is_distance = length.parse(distance, :meters) is not none
    if is_distance and read_width(width) is not :too_large | :no_number { first } else { none }
  })
}

// "4 1 2" is likelier to be one tag than a whole row that has columns for a note.
fn ends_in_two_numbers(column: Str) -> Bool {
  unicode.words(column) is [_, second, third]
    and "{second}{third}".bytes.all(c => tag.is_numeral(c))
}

// "A 12 3.4 25" is likelier to be tag A12 than tag A at 12 m.
fn is_word_and_three_numbers(cells: [Text]) -> Bool {
  [name, _, _, fourth, ..] = cells else return false
  has_no_numerals(name) and length.parse(fourth, :centimeters) is not none
}

// Half of a number would be taken for the next cell.
pub fn comma_could_be_decimal(line: Line) -> Bool {
  line.separator == ',' and (is_cut_inside_number(line.pieces) or has_spare_number(line.cells))
}

// Quotes or spaces show that a comma in the distance or the width doesn't separate cells, as in
// `411,"5,1",?` and "412, 3,4, ?".
fn is_cut_inside_number(pieces: [Text]) -> Bool {
  [1, 2].any(at => {
    next = pieces.get(at + 1) else return false
    if next.bytes.first() is not some('0'..='9') { return false }
    (spaces, whole) = unicode.split_prefix_where(pieces[at], c => c.is_space())
    if whole.strip_prefix(`"`) is some(quoted) { return not quoted.has('"') }
    (fraction, _) = unicode.split_prefix_where(next, c => not c.is_space() and c != '"')
    not spaces.is_empty() and pieces.size > 3 and length.is_number("{whole},{fraction}")
  })
}

// "412,3,4,25" could be 3.4 m and 25 cm, or 3 m and 4 cm with a fourth column. A third cell of any
// size could be the decimals.
fn has_spare_number(cells: [Text]) -> Bool {
  [_, distance, width, fourth, ..] = cells else return false
  are_numbers = length.is_number(distance) and read_width(width) != :no_number
  has_point = distance.has('.') or width.has('.')
  are_numbers and not has_point and length.parse(fourth, :centimeters) is not none
}

// "4 12 3.4 25" could be tag 412 at 3.4 m, or tag 4 at 12 m with a note. Nothing shows which.
pub fn distance_could_end_tag(line: Line) -> Bool {
  if line.separator is not none { return false }
  [_, second, _, fourth, ..] = line.cells else return false
  (number, _) = cells.cut_at_pause(cells.without_punctuation(fourth))
  second.bytes.all(c => c.is_digit()) and length.is_number(number)
}

// "25 M cavernosa" could be 25 m wide, or 25 cm with a note. A comma before the M settles it, so
// this goes by the pieces, which still have that comma.
pub fn unit_could_start_note(line: Line) -> Bool {
  if line.separator is not none { return false }
  [_, _, width, ..] = line.pieces else return false
  cells.ends_in_digit(width) and cells.is_meters_or_genus(line.pieces[3..].map(it => it[..]))
}
