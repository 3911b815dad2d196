// Alphabetical order, and the words for a stretch of it.
//
// Texts are ordered by their keys. A key ignores case, accents and punctuation, and pads numbers,
// so that No. 2 comes before No. 10. A cut is the start of a key. It parts the keys that are less
// than it from the rest, so ranges between cuts leave no gap for new stock to fall into.
//
// Cuts are saved with a shelf, so a change to `sort_key` would move scores on existing shelves.
import unicode
import ./names

// The cuts on either side of the letters A to Z.
pub const before_a = "a"
pub const after_z = "\{"

// A longer number is compared digit by digit.
const number_width = 12

// Stands for " - " in a key. It's less than a space, so "Air - Bach" comes before "Air 2 - Abel".
const dash = "\t"

pub fn sort_key(text: Str) -> Text {
  folded = unicode.nfkd(unicode.fold_full(unicode.nfkd(text)))
  folded.split_text(" - ").map(phrase => phrase_key(phrase)).filter(key => key != "").join(dash)
}

fn phrase_key(phrase: Str) -> Text {
  var plain = ""
  for char in phrase.chars {
    if plain_spelling(char) is some(letters) {
      plain.add(letters)
    } else if char.is_digit() or unicode.is_letter(char) or char is '#' | '♯' | '♭' {
      plain.push_char(char)
    } else if unicode.category(char) is not :nonspacing_mark {
      plain.push(' ')
    }
  }

  pad_numbers(plain.words().list().join(" "))
}

// These letters don't decompose into a plain letter and an accent.
table plain_spelling(letter: Char) -> Str? {
  'æ'        => "ae"
  'đ' or 'ð' => "d"
  'ı'        => "i"
  'ł'        => "l"
  'ø'        => "o"
  'œ'        => "oe"
  'þ'        => "th"
  else       => none
}

const digits = ascii_set("0123456789")

fn pad_numbers(text: Str) -> Text {
  rewrite_numbers(text, number => unpadded(number).pad_start(number_width, '0'))
}

fn unpadded(number: Str) -> Str { number[min(number.skip(0, "0"), number.size - 1)..] }

fn rewrite_numbers(text: Str, rewrite: fn(Str) -> Text) -> Text {
  var rewritten = "", rest = text[..]
  while rest.find_in(digits) is some(start) {
    end = rest.skip(start, digits)
    rewritten.add(rest[..start])
    rewritten.add(rewrite(rest[start..end]))
    rest = rest[end..]
  }

  rewritten + rest
}

// Returns the shortest cut that parts two keys, without ending in a space or inside a number.
pub fn cut_between(low: Str, high: Str) -> Text {
  require low < high

  var end = low.common_prefix(high).size
  while high[end].is_space() { end += 1 }
  if high[end].is_digit() { return high[..high.skip(end, digits)] }
  high[..end] + high[end..].first_chars(1)
}

// Anything else, such as a capital letter, wouldn't part the keys where its description says.
pub fn is_cut(text: Str) -> Bool {
  text == after_z or (text != "" and sort_key(text.replace(dash, " - ")) == text)
}

// Describes the keys from one cut up to the next, as in "A to C". An end of the range takes in
// everything that begins with it. As in an index, # stands for numbers and all else before A.
// An end that's longer than `max_end_bytes` loses its middle.
pub fn describe_range(from: Str, until: Str?, max_end_bytes: Size? = none) -> Text {
  first = if from == "" {
    "#"
  } else if from == after_z {
    "after Z"
  } else {
    shown(from, max_end_bytes)
  }

  end = until else return if from == after_z { first } else { "{first} onward" }
  if from == "" and end == before_a { return first }
  last = last_start_before(end) else return "{first} to before {shown(end, max_end_bytes)}"
  if last == from { return first }
  if from.starts_with(last) {
    "{first} to the end of {shown(last, max_end_bytes)}"
  } else {
    "{first} to {shown(last, max_end_bytes)}"
  }
}

// Steps back by one letter or number, if there's a natural one to step to.
fn last_start_before(cut: Str) -> Text? {
  (stem, number) = unicode.split_suffix_where(cut, char => char.is_digit())
  if not number.is_empty() {
    if number.size != number_width { return none }
    value = number.to_int() else panic("twelve digits fit in an Int")
    return if value == 0 { none } else { "{stem}{(value - 1).zero_pad(number_width)}" }
  }

  var start = cut
  previous = try Char.of(try u32.of(Int(try start.next_back()) - 1))
  is_natural = unicode.is_letter(previous) and sort_key("{previous}") == "{previous}"
  if is_natural { "{start}{previous}" } else { none }
}

fn shown(cut: Str, max_bytes: Size?) -> Text {
  phrases = rewrite_numbers(cut, number => unpadded(number)).split_text(dash)
  in_full = phrases.map(phrase => capitalized(phrase)).join(" - ")
  if max_bytes is some(most) { names.shorten(in_full, most) } else { in_full }
}

fn capitalized(phrase: Str) -> Text {
  var rest = phrase
  first = rest.next_char() else return ""
  "{unicode.upper_char(first)}{rest}"
}
