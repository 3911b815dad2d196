// A folder's label says which cards belong in it, and gives the folder its name.
import codec
import sha256
import ./alphabet
import ./cards { Attribute, Card, Value, value_of }
import ./names

// A value that has a folder of its own.
pub data Heading { id: Text, spelling: Text }

pub fn Heading.is_sound(self) -> Bool {
  Value.of(@spelling)?.id == @id and @spelling == names.tidy(@spelling)
}

pub type Condition =
  | equals(Heading)
  | none_of(List<Heading>)             // the headings of the folders beside this one
  | between(from: Text, until: Text?)  // two cuts, of which only the first is in the range
  | unknown
  | anything(name: Text)  // for the folder of a way in

pub data Label { attribute: Attribute, condition: Condition }

// What a label says of a score that has this value for the label's attribute.
spec fn is_true_of(condition: Condition, value: Value?) -> Bool {
  match condition {
    :equals(heading) => value is some(given) and given.id == heading.id
    :none_of(headings) => value is some(given)
      and not any heading in headings { given.id == heading.id }
    :between(from, until) => value is some(given)
      and not given.sort_key < from
      and not (until is some(end) and end <= given.sort_key)
    :unknown => value is none
    :anything(_) => true
  }
}

pub fn Label.admits(self, card: Card) -> Bool {
  claim result == is_true_of(@condition, value_of(card, @attribute))

  value = value_of(card, @attribute) else return @condition is :unknown | :anything(_)
  match @condition {
    :equals(heading) => value.id == heading.id
    :none_of(headings) => headings.all(heading => value.id != heading.id)
    :between(from, until) => from <= value.sort_key and is_before(value.sort_key, until)
    :unknown => false
    :anything(_) => true
  }
}

pub fn is_before(key: Str, cut: read Text?) -> Bool {
  if cut is some(end) { key < end } else { true }
}

// A vague label only says what its scores aren't.
pub fn Label.is_vague(self) -> Bool { @condition is :none_of(_) | :unknown }

pub fn Label.is_range_of(self, attribute: Attribute) -> Bool {
  @attribute == attribute and @condition is :between(_, _)
}

// Both are ranges, and of the same attribute.
pub fn Label.is_range_like(self, other: Label) -> Bool {
  @attribute == other.attribute
    and @condition is :between(_, _)
    and other.condition is :between(_, _)
}

// Returns the two cuts of a range.
pub fn Label.ends(self) -> (Text, Text?) {
  :between(from, until) = @condition else panic("the label is a range's")
  (from, until)
}

// Returns the range from the start of this one to the end of a later one.
pub fn Label.through(self, last: Label) -> Label {
  Label { attribute: @attribute, condition: :between(@ends().0, last.ends().1) }
}

// The cut is in the middle of this range, and not at either end.
pub fn Label.surrounds(self, cut: Str) -> Bool {
  @condition is :between(from, until) and from < cut and is_before(cut, until)
}

pub fn Label.folder_name(self) -> Text {
  match @condition {
    :equals(heading) => heading_name(@attribute, heading)
    :none_of(_) => "Other {@attribute.plural.lower_ascii()}"
    :between(from, until) => range_name(@attribute, from, until)
    :unknown => "Unknown {@attribute.name}"
    :anything(name) => name
  }
}

// The name of the folder for other values doesn't depend on the headings beside it.
pub spec fn Label.is_named_like(self, other: Label) -> Bool {
  self == other
    or (@attribute == other.attribute
      and @condition is :none_of(_)
      and other.condition is :none_of(_))
}

const max_name_bytes = 255

fn heading_name(attribute: Attribute, heading: Heading) -> Text {
  name = "{attribute.singular} - {heading.spelling}"
  if name.size <= max_name_bytes { return name }
  suffix = checksum(name)
  names.shorten(name, max_name_bytes - suffix.size) + suffix
}

// Two ends of this size leave room in a name for the words around them, and a checksum.
const max_end_bytes = 100

// Each end is shortened by itself, since the middle of the whole name says where the range starts.
fn range_name(attribute: Attribute, from: Str, until: Str?) -> Text {
  name = "{attribute.plural} {alphabet.describe_range(from, until)}"
  if name.size <= max_name_bytes { return name }
  "{attribute.plural} {alphabet.describe_range(from, until, max_end_bytes)}{checksum(name)}"
}

// A name that has to be shortened ends in this, to keep it apart from its neighbors.
fn checksum(name: Str) -> Text { " {codec.hex(sha256.sha256(name)[..8])}" }
