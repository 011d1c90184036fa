// Tags, and how two of them compare when growth hides some of their digits.

const longest_tag = 12
const tag_characters = ascii_set_where(c => c is 'A'..='Z' | '0'..='9' | '?' | '-' | '_')

// A score is a share of a tag's digits, so it needs at least one, hidden or not.
pub type Tag = Text where it.size <= longest_tag and it.bytes.any(is_digit)

// Returns the tag in capitals and without a leading "#", or none if the text can't be a tag.
pub fn parse(text: Str) -> Tag? {
  tag = text.trim_prefix("#").upper_ascii()
  if not tag.bytes.all(c => tag_characters.has(c)) { return none }
  Tag.of(tag)
}

pub fn is_legible(tag: Str) -> Bool { not tag.has('?') }

// What a tag says, without its dashes or the zeros that a spreadsheet drops.
pub fn bare(tag: Str) -> List<u8> {
  digits = digits_of(tag)
  digits[leading_zeros(digits)..]
}

// How two tags compare at one place. A letter counts as a digit.
pub type Digit = agrees | hidden | differs

pub data Comparison { digits: List<Digit> } where 1 <= digits.size <= longest_tag

pub fn Comparison.count(self, kind: Digit) -> Size { @digits.count(digit => digit == kind) }

pub fn Comparison.is_exact(self) -> Bool { @digits.all(digit => digit == :agrees) }

pub fn compare(first: Tag, second: Tag) -> Comparison {
  // Tags of one length are compared place by place, and a hidden digit counts neither way.
  spec ours = digits_of(first)
  spec theirs = digits_of(second)
  claim if ours.size == theirs.size {
    result.digits.size == ours.size and every at, digit in result.digits {
      if ours[at] == '?' or theirs[at] == '?' {
        digit == :hidden
      } else if ours[at] == theirs[at] {
        digit == :agrees
      } else {
        digit == :differs
      }
    }
  }

  // Whatever their lengths, nothing is held against two readings of what could be one tag.
  claim if could_be_one_tag(ours, theirs) { not result.digits.has(:differs) }

  // Two that can't be one tag always differ somewhere, unless one of them is wholly overgrown.
  claim if not result.digits.has(:differs) {
    could_be_one_tag(ours, theirs) or ours.all(c => c == '?') or theirs.all(c => c == '?')
  }

  (a, b) = (digits_of(first), digits_of(second))
  if a.size >= b.size { compare_digits(a, b) } else { compare_digits(b, a) }
}

// Counting from the right, with any dropped zeros put back, no two legible digits disagree.
spec fn could_be_one_tag(ours: [u8], theirs: [u8]) -> Bool {
  every place in 1..=max(ours.size, theirs.size) {
    (a, b) = (ours.get(ours.size - place) else '0', theirs.get(theirs.size - place) else '0')
    a == b or a == '?' or b == '?'
  }
}

fn compare_digits(longer: [u8], shorter: [u8]) -> Comparison {
  require 1 <= shorter.size <= longer.size <= longest_tag

  // Nobody can count the digits of a tag that's wholly overgrown, so it fits one of any length.
  if longer.all(c => c == '?') or shorter.all(c => c == '?') {
    return Comparison { digits: List.filled(longer.size, Digit.hidden) }
  }

  // A spreadsheet turns 042 into 42.
  trimmed = longer[min(leading_zeros(longer), longer.size - shorter.size)..]

  // Growth may hide those zeros too.
  extra = trimmed.size - shorter.size
  if trimmed[..extra].all(c => c is '0' | '?') {
    padded = line_up(trimmed, List.filled(extra, u8('0')) + shorter, 0)
    if not padded.digits.has(:differs) { return padded }
  }

  // If a digit was left out, it may have been at either end.
  from_left = line_up(trimmed, shorter, 0)
  from_right = line_up(trimmed, shorter, extra)
  if from_right.count(:differs) < from_left.count(:differs) { from_right } else { from_left }
}

fn line_up(longer: [u8], shorter: [u8], offset: Size) -> Comparison {
  require 1 <= longer.size <= longest_tag

  // With no difference, every digit has one opposite it, and the two could be the same.
  claim if not result.digits.has(:differs) {
    offset == 0 and shorter.size >= longer.size and every at in 0..longer.size {
      longer[at] == shorter[at] or longer[at] == '?' or shorter[at] == '?'
    }
  }

  Comparison {
    digits: List.filled_by(longer.size, at => compare_digit(longer[at], shorter.get(at - offset))),
  }
}

fn compare_digit(digit: u8, opposite: u8?) -> Digit {
  other = opposite else return :differs
  if digit == '?' or other == '?' { :hidden } else if digit == other { :agrees } else { :differs }
}

fn leading_zeros(digits: [u8]) -> Size { digits.find_where(c => c != '0') else digits.size }

fn digits_of(tag: Str) -> List<u8> { tag.bytes.filter(is_digit) }

fn is_digit(character: u8) -> Bool { character is not '-' | '_' }
