// Lines up two tags whose numbers may start with zeros that are written, dropped or hidden. Growth
// can hide a letter too, and with it where a number starts, so this tries each way of doing it.
import ./spelling { Rest }
import ./tag { Comparison, Digit, outline }

// Returns none if a digit differs, whichever zeros are passed over. Dashes only have to be in the
// same places if the tags go `by_parts`.
pub fn fit(first: [u8], second: [u8], by_parts: Bool = false) -> Comparison? {
  proved require first.size <= tag.longest_tag, second.size <= tag.longest_tag
  proved require first.any(tag.is_digit)
  claim if result is some(it) and it.is_exact() { outline(first) == outline(second) }
  claim if result is some(it) and not it.digits.has(:differs) {
    spelling.could_be_same(first, second, by_parts)
  }

  claim if result is some(it) { it.digits.size <= 2 * tag.longest_tag }

  (ours, theirs) = (Cursor(first, :tag_start), Cursor(second, :tag_start))
  best = try Attempt { ours, theirs, by_parts }.finish(first.size + second.size)
  found = Comparison { digits: best.digits, dashes_differ: best.dashes_differ }
  if found.dashes_differ { found.with_a_wrong_digit() } else { found }
}

// Zeros that have been passed over don't count, so the 7 of A-007 can be at its number's start.
type Place = tag_start | number_start | inside

// What's left of a tag.
type Cursor { rest: [u8], place: Place }

fn Cursor.new(text: [u8], place: Place) -> Cursor {
  claim outline(result.rest) == outline(text)

  dashes = text.find_where(tag.is_digit) else text.size
  Cursor {
    rest: text[dashes..],
    place: if dashes > 0 and place == :inside { :number_start } else { place },
  }
}

spec fn Cursor.unread(self) -> Rest { Rest { text: @rest, starts_number: @place != :inside } }

fn Cursor.is_in_number(self) -> Bool { tag.is_numeral(@rest.first()) }

// `digits` and `dashes_differ` say how the two tags compare so far.
type Attempt {
  ours: Cursor,
  theirs: Cursor,
  by_parts: Bool,
  digits: List<Digit> = [],
  dashes_differ: Bool = false,
}
  claim @digits.size + @ours.rest.size + @theirs.rest.size <= 2 * tag.longest_tag
  claim (@ours.place == :tag_start) == (@theirs.place == :tag_start)

// Returns the best way to the end of both tags. Zeros that they both have count as agreeing.
fn Attempt.finish(self, most_steps: Int) -> Attempt? {
  require 0 <= most_steps <= 2 * tag.longest_tag, @left() <= most_steps
  decreases most_steps
  claim if result is some(it) { it.comes_from(self) and it.left() == 0 }
  claim if result is some(it) and @digits.size + @left() >= 1 { it.digits.size >= 1 }

  if @left() == 0 { return copy self }
  var finished = List<Attempt>()
  for step in @next_steps() {
    if step.finish(most_steps - 1) is some(it) { finished.push(it) }
  }

  finished.min_by(
    it => (it.dashes_differ, it.digits.count(digit => digit != :agrees), -it.digits.size)
  )
}

fn Attempt.left(self) -> Int { @ours.rest.size + @theirs.rest.size }

// A step never goes back, and can't turn two different outlines or tags into a match.
spec fn Attempt.comes_from(self, earlier: Attempt) -> Bool {
  @left() <= earlier.left()
    and (if @may_be_exact() { earlier.may_be_exact() })
    and (if @may_fit() { earlier.may_fit() })
}

// It's said both ways around, since a step may swap the tags.
spec fn Attempt.may_fit(self) -> Bool {
  (a, b, is_tag_start) = (@ours.unread(), @theirs.unread(), @ours.place == :tag_start)
  not @dashes_differ
    and spelling.could_end_alike(a, b, is_tag_start, @by_parts)
    and spelling.could_end_alike(b, a, is_tag_start, @by_parts)
}

spec fn Attempt.may_be_exact(self) -> Bool {
  outline(@ours.rest) == outline(@theirs.rest) and every digit in @digits { digit == :agrees }
}

fn Attempt.next_steps(self) -> List<Attempt> {
  claim every it in result {
    it.comes_from(self) and it.left() < @left() and it.digits.size >= 1
  }

  swapped = Attempt { ..self, ours: @theirs, theirs: @ours }
  choices = @past_zeros() + swapped.past_zeros() + [self]
  choices.filter_map(it => it.past_digit())
}

// Takes a digit from each tag, unless they differ.
fn Attempt.past_digit(self) -> Attempt? {
  claim if result is some(it) { it.comes_from(self) and it.left() < @left() }

  (a, b) = (try @ours.rest.first(), try @theirs.rest.first())
  digit = tag.compare_digit(a, b)
  if digit == :differs { return none }
  place = if a is 'A'..='Z' or b is 'A'..='Z' { Place.number_start } else { Place.inside }
  is_lone_dash = place == :inside and (@ours.place == :inside) != (@theirs.place == :inside)
  Attempt {
    ours: Cursor(@ours.rest[1..], place),
    theirs: Cursor(@theirs.rest[1..], place),
    by_parts: @by_parts,
    digits: @digits + [digit],
    dashes_differ: @dashes_differ or (@by_parts and is_lone_dash),
  }
}

// Takes one zero from our tag alone, or two, and so on.
fn Attempt.past_zeros(self) -> List<Attempt> {
  claim result.size <= @left()
  claim every it in result { it.comes_from(self) }

  var found = List<Attempt>(), latest = self
  for _ in @ours.rest {
    invariant latest.comes_from(self)

    latest = latest.past_zero() else break
    found.push(latest)
  }

  found
}

fn Attempt.past_zero(self) -> Attempt? {
  claim if result is some(it) { it.comes_from(self) }

  is_at_their_dash = @theirs.place != :inside and not @by_parts
  counted: List<Digit> = match try @ours.rest.first() {
    '0' if @ours.place != :inside => []
    '0' if is_at_their_dash => [:stray_zero]
    '?' if @ours.place != :inside or is_at_their_dash => [:hidden]
    else => return none
  }

  // A number keeps its last digit, so A-0 isn't A, and 1-0-2 isn't 12.
  ours = Cursor(@ours.rest[1..], @ours.place)
  ends_part = ours.is_in_number() and ours.rest.size < @ours.rest.size - 1
  is_spare = @theirs.place == :tag_start or (ours.is_in_number() and @theirs.is_in_number())
  if not is_spare or (ends_part and @theirs.place == :inside) { return none }
  dashes_differ = @dashes_differ or (@by_parts and ends_part)
  Attempt { ..self, ours, digits: @digits + counted, dashes_differ }
}
