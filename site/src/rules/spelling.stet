// Says when two tags could be the same, by the rules for zeros and parts. It's only for claims, and
// shares nothing with the code that it checks.

// What's left of a tag, which never starts with a dash.
pub data Rest { text: [u8], starts_number: Bool }

// Whether it has two numerals with dashes, and nothing else, between them.
pub spec fn has_parts(tag: [u8]) -> Bool {
  any at in 0..tag.size { starts_part(tag, at) }
}

pub spec fn starts_part(tag: [u8], at: Int) -> Bool {
  tag.get(at) is some('0'..='9' | '?')
    and tag.get(at - 1) is some('-' | '_')
    and follows_numeral(tag, at)
}

// Whether the last digit before `at` is a numeral.
pub spec fn follows_numeral(tag: [u8], at: Int) -> Bool {
  decreases at

  before = tag.get(at - 1) else return false
  if before is '-' | '_' { follows_numeral(tag, at - 1) } else { before is '0'..='9' | '?' }
}

// The tags go `by_parts` if both have parts.
pub spec fn could_be_same(first: [u8], second: [u8], by_parts: Bool) -> Bool {
  could_end_alike(past_dashes(first, true), past_dashes(second, true), true, by_parts)
}

// Reading from the left, each digit fits one in the other tag, or is a zero that the other dropped.
pub spec fn could_end_alike(a: Rest, b: Rest, is_tag_start: Bool, by_parts: Bool) -> Bool {
  decreases a.text.size + b.text.size

  is_letter = a.text.first() is some('A'..='Z') or b.text.first() is some('A'..='Z')
  dashes_fit = a.starts_number == b.starts_number or is_letter or not by_parts
  (a.text.is_empty() and b.text.is_empty())
    or (next_digits_fit(a, b)
      and dashes_fit
      and could_end_alike(a.next(is_letter), b.next(is_letter), false, by_parts))
    or (a.may_be_dropped(b, is_tag_start, by_parts)
      and could_end_alike(a.next(a.starts_number), b, is_tag_start, by_parts))
    or (b.may_be_dropped(a, is_tag_start, by_parts)
      and could_end_alike(a, b.next(b.starts_number), is_tag_start, by_parts))
}

spec fn next_digits_fit(a: Rest, b: Rest) -> Bool {
  a.text.first() is some(ours)
    and b.text.first() is some(theirs)
    and (ours == theirs or ours == '?' or theirs == '?')
}

// Whether the next digit may be a zero that the `other` tag leaves out.
spec fn Rest.may_be_dropped(self, other: Rest, is_tag_start: Bool, by_parts: Bool) -> Bool {
  if @text.first() is not some('0' | '?') { return false }

  // A number keeps its last digit, so A-0 isn't A.
  goes_on = @next(false).is_at_numeral()
  if not is_tag_start and not (goes_on and other.is_at_numeral()) { return false }

  // A whole part only goes if dashes are ignored, so A-0-2 is A2, but 1-0-2 is neither 1-2 nor 12.
  if goes_on and @text.get(1) is some('-' | '_') { return other.starts_number and not by_parts }

  // It has to start a number, so A-102 isn't A-12. A dash in just one tag counts for both.
  @starts_number or (other.starts_number and not by_parts)
}

spec fn Rest.is_at_numeral(self) -> Bool { @text.first() is some('0'..='9' | '?') }

spec fn Rest.next(self, starts_number: Bool) -> Rest { past_dashes(@text[1..], starts_number) }

spec fn past_dashes(text: [u8], starts_number: Bool) -> Rest {
  claim result.text.size <= text.size

  dashes = text.find_where(c => c is not '-' | '_') else text.size
  Rest { text: text[dashes..], starts_number: starts_number or dashes > 0 }
}
