// Lines up two tags whose numbers may start with zeros that are written, dropped or hidden. Growth
// can hide a letter too, and with it where a number starts, so this tries each way of doing it.
import ./tag { Digit }

// Returns none if a digit differs, whichever zeros are passed over.
pub fn fit(first: Str, second: Str) -> List<Digit>? {
  var attempts = List<Attempt>(), fits = List<List<Digit>>()
  attempts.push(Attempt { ours: Cursor(first, :tag_start), theirs: Cursor(second, :tag_start) })
  while attempts.pop() is some(attempt) {
    if attempt.ours.rest.is_empty() and attempt.theirs.rest.is_empty() { fits.push(attempt.digits) }

    // The last is tried first, so zeros that both tags have count as agreeing.
    swapped = Attempt { ..attempt, ours: attempt.theirs, theirs: attempt.ours }
    choices = attempt.past_zeros() + swapped.past_zeros() + [attempt]
    attempts.extend(choices.filter_map(it => it.past_digit()))
  }

  fits.min_by(digits => digits.count(digit => digit != :agrees))
}

// Zeros that have been passed over don't count, so the 7 of A-007 can be at its number's start.
type Place = tag_start | number_start | inside

// What's left of a tag.
type Cursor { rest: [u8], place: Place }

fn Cursor.new(text: [u8], place: Place) -> Cursor {
  dashes = text.find_where(tag.is_digit) else text.size
  Cursor {
    rest: text[dashes..],
    place: if dashes > 0 and place == :inside { :number_start } else { place },
  }
}

fn Cursor.is_in_number(self) -> Bool { @rest.first() is some('0'..='9' | '?') }

// `digits` says how the two tags compare so far.
type Attempt { ours: Cursor, theirs: Cursor, digits: List<Digit> = [] }

// Takes a digit from each tag, unless they differ.
fn Attempt.past_digit(self) -> Attempt? {
  (a, b) = (try @ours.rest.first(), try @theirs.rest.first())
  digit = tag.compare_digit(a, b)
  if digit == :differs { return none }
  place = if a is 'A'..='Z' or b is 'A'..='Z' { Place.number_start } else { Place.inside }
  Attempt {
    ours: Cursor(@ours.rest[1..], place),
    theirs: Cursor(@theirs.rest[1..], place),
    digits: @digits + [digit],
  }
}

// Takes one zero from our tag alone, or two, and so on.
fn Attempt.past_zeros(self) -> List<Attempt> {
  var found = List<Attempt>(), next = @past_zero()
  while next is some(attempt) {
    found.push(attempt)
    next = attempt.past_zero()
  }

  found
}

fn Attempt.past_zero(self) -> Attempt? {
  counted: List<Digit> = match try @ours.rest.first() {
    '0' if @ours.place != :inside => []
    '0' if @theirs.place != :inside => [:stray_zero]
    '?' if @ours.place != :inside or @theirs.place != :inside => [:hidden]
    else => return none
  }

  // A number keeps its last digit, so A-0 isn't A.
  ours = Cursor(@ours.rest[1..], @ours.place)
  is_spare = @theirs.place == :tag_start or (ours.is_in_number() and @theirs.is_in_number())
  if not is_spare { return none }
  Attempt { ours, theirs: @theirs, digits: @digits + counted }
}
