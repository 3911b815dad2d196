// Turns what people typed into text that can be part of a file's name.
import unicode

// Collapses white space, and replaces what a name can't hold or a terminal shouldn't be sent. A
// slash becomes a character that looks like one, so that "1/2" and "1-2" stay different.
pub fn tidy(typed: Str) -> Text {
  var safe = ""
  for char in typed.chars {
    safe.push_char(
      if char == '/' { '\u{2215}' } else if char.is_unsafe_to_print() { ' ' } else { char }
    )
  }

  unicode.words(safe).join(" ")
}

const ellipsis = "…"

// Drops the middle of a text that's too long, since similar titles often differ at their ends.
pub fn shorten(text: Str, max_bytes: Size) -> Text {
  require max_bytes >= ellipsis.size
  claim result.size <= max_bytes

  if text.size <= max_bytes { return text }
  half = (max_bytes - ellipsis.size) / 2
  "{text.first_bytes(half)}{ellipsis}{text.last_bytes(half)}"
}

// Splits the last name of a path into its stem and its extension, which may be empty.
pub fn stem_and_extension(path: Str) -> (Str, Str) {
  (before, after) = path.cut_last('/')
  name = after else before
  (stem, some(extension)) = name.cut_last('.') else return (name, "")
  is_extension = 1 <= extension.size <= max_extension_bytes
    and extension.bytes.all(byte => byte.is_letter() or byte.is_digit())
  if is_extension and not stem.is_empty() { (stem, extension) } else { (name, "") }
}

// Anything longer is part of the stem, as in "Op.posthumous1849edition".
const max_extension_bytes = 16

expect tidy("  Air \n on\tG\u{0} ") == "Air on G"
expect tidy("../1/2") == "..\u{2215}1\u{2215}2"
expect stem_and_extension("bach/bwv.114.pdf") == ("bwv.114", "pdf")
expect stem_and_extension("v1.0/Sonata No. 3") == ("Sonata No. 3", "")
expect stem_and_extension(".pdf") == (".pdf", "")
expect shorten("Sonata", 6) == "Sonata"
expect shorten("Études, No. 12", 11) == "Étu…. 12"
