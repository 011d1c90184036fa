// Lines up two tags whose numbers may start with zeros that are written, dropped or hidden. Growth
// can hide a letter too, and with it where a number starts, so this tries each way of doing it.
import ./tag { Comparison, Digit }

// Returns none if a digit differs, whichever zeros are passed over. Dashes only have to be in the
// same places if the tags go `by_parts`.
pub fn fit(first: [u8], second: [u8], by_parts: Bool = false) -> Comparison? {
  var attempts = List<Attempt>(), fits = List<Attempt>()
  attempts.push(Attempt {
    ours: Cursor(first, :tag_start),
    theirs: Cursor(second, :tag_start),
    by_parts,
  })

  while attempts.pop() is some(attempt) {
    if attempt.ours.rest.is_empty() and attempt.theirs.rest.is_empty() { fits.push(attempt) }

    // The last is tried first, so zeros that both tags have count as agreeing.
    swapped = Attempt { ..attempt, ours: attempt.theirs, theirs: attempt.ours }
    choices = attempt.past_zeros() + swapped.past_zeros() + [attempt]
    attempts.extend(choices.filter_map(it => it.past_digit()))
  }

  best = try fits.min_by(it => (it.dashes_differ, it.digits.count(digit => digit != :agrees)))
  found = Comparison { digits: best.digits, dashes_differ: best.dashes_differ }
  if found.dashes_differ { found.with_a_wrong_digit() } else { found }
}

// Zeros that have been passed over don't count, so the 7 of A-007 can be at its number's start.
type Place = tag_start | number_start | inside

// What's left of a tag.
type Cursor { rest: [u8], place: Place }

fn Cursor.new(text: [u8], place: Place) -> Cursor {
  dashes = text.find_where(tag.is_digit) else text.size
  Cursor {
    rest: text[dashes..],
    place: if dashes > 0 and place == :inside { :number_start } else { place },
  }
}

fn Cursor.is_in_number(self) -> Bool { tag.is_numeral(@rest.first()) }

// `digits` and `dashes_differ` say how the two tags compare so far.
type Attempt {
  ours: Cursor,
  theirs: Cursor,
  by_parts: Bool,
  digits: List<Digit> = [],
  dashes_differ: Bool = false,
}

// Takes a digit from each tag, unless they differ.
fn Attempt.past_digit(self) -> Attempt? {
  (a, b) = (try @ours.rest.first(), try @theirs.rest.first())
  digit = tag.compare_digit(a, b)
  if digit == :differs { return none }
  place = if a is 'A'..='Z' or b is 'A'..='Z' { Place.number_start } else { Place.inside }
  is_lone_dash = place == :inside and (@ours.place == :inside) != (@theirs.place == :inside)
  Attempt {
    ours: Cursor(@ours.rest[1..], place),
    theirs: Cursor(@theirs.rest[1..], place),
    by_parts: @by_parts,
    digits: @digits + [digit],
    dashes_differ: @dashes_differ or (@by_parts and is_lone_dash),
  }
}

// Takes one zero from our tag alone, or two, and so on.
fn Attempt.past_zeros(self) -> List<Attempt> {
  var found = List<Attempt>(), next = @past_zero()
  while next is some(attempt) {
    found.push(attempt)
    next = attempt.past_zero()
  }

  found
}

fn Attempt.past_zero(self) -> Attempt? {
  is_at_their_dash = @theirs.place != :inside and not @by_parts
  counted: List<Digit> = match try @ours.rest.first() {
    '0' if @ours.place != :inside => []
    '0' if is_at_their_dash => [:stray_zero]
    '?' if @ours.place != :inside or is_at_their_dash => [:hidden]
    else => return none
  }

  // A number keeps its last digit, so A-0 isn't A, and 1-0-2 isn't 12.
  ours = Cursor(@ours.rest[1..], @ours.place)
  ends_part = ours.is_in_number() and ours.rest.size < @ours.rest.size - 1
  is_spare = @theirs.place == :tag_start or (ours.is_in_number() and @theirs.is_in_number())
  if not is_spare or (ends_part and @theirs.place == :inside) { return none }
  dashes_differ = @dashes_differ or (@by_parts and ends_part)
  Attempt { ..self, ours, digits: @digits + counted, dashes_differ }
}
