// Where a patch is, where a dig is, and whether the two overlap.
import text_search
import unicode

pub const max_street_length = 80

// A form shows the message that follows each `where`.
pub type Street = Text
  where not unicode.trim(it).is_empty() and it.char_count() <= max_street_length,
    "Enter a street, in up to 80 characters."

pub type HouseNumber = Int where 1 <= it <= 999_999, "Enter a house number, such as 214."

pub table Surface | label: Str {
  sidewalk        | "Sidewalk"
  driveway        | "Driveway"
  lawn            | "Lawn"
}

pub data Spot { house: HouseNumber, street: Street, surface: Surface }

pub fn Spot.address(self) -> Text { "{@house} {unicode.trim(@street)}" }

pub fn Spot.title(self) -> Text { "{@surface.label} at {@address()}" }

// Two reports are of the same patch if they have the same key.
pub fn Spot.key(self) -> Text { "{@house} {street_key(@street)} {@surface.name}" }

pub table Side | label: Str {
  both         | "Both sides"
  odd          | "Odd side"
  even         | "Even side"
}

// The houses that a dig runs past, including the first and the last.
pub data Stretch { street: Street, first_house: HouseNumber, last_house: HouseNumber, side: Side }

pub fn Stretch.has_house(self, house: HouseNumber) -> Bool {
  claim result
    == (@first_house <= house <= @last_house
      and not (@side is :odd and house % 2 == 0)
      and not (@side is :even and house % 2 == 1))

  if house < @first_house or house > @last_house { return false }
  match @side {
    :both => true
    :odd => house % 2 == 1
    :even => house % 2 == 0
  }
}

pub fn Stretch.covers(self, spot: Spot) -> Bool {
  @has_house(spot.house) and street_key(@street) == street_key(spot.street)
}

pub fn Stretch.address(self) -> Text {
  if @first_house == @last_house { return "{@first_house} {unicode.trim(@street)}" }
  "{@first_house}–{@last_house} {unicode.trim(@street)}"
}

// ## Which spellings are one street

// Residents and crews spell one street in many ways, so streets are compared by this key. For
// "North M.L.K. Boulevard", its three steps give:
// 1. north, m, l, k, boulevard
// 2. n, m, l, k, blvd
// 3. n mlk blvd
pub fn street_key(street: Str) -> Text { with_initials_joined(abbreviated(words_in(street))) }

// Step 1. Case, accents and punctuation go. A number is a word of its own, so that 9A has the same
// words as 9-A.
fn words_in(street: Str) -> List<Text> {
  var spaced = "", was_digit = false
  for char in text_search.fold(street).chars {
    if char is '\'' | '’' | '`' | '´' or unicode.is_default_ignorable(char) { continue }
    if char.is_digit() != was_digit { spaced.push(' ') }
    was_digit = char.is_digit()
    spaced.push_char(if separates_words(char) { ' ' } else { char })
  }

  spaced.words().list().map(word => Text(word))
}

fn separates_words(char: Char) -> Bool {
  char < ' ' or char.is_space() or unicode.is_punctuation_or_symbol(char)
}

// Step 2. Each word that has a short form is replaced by it.
fn abbreviated(words: [Text]) -> List<Str> {
  var short = List<Str>()
  for index, word in words {
    is_the_name = index == 0 and is_named_for_direction(words)
    if not is_the_name and short_form(word) is some(form) {
      short.extend(form)
    } else {
      short.push(word)
    }
  }

  short
}

// In "East Street" and "East Street NW" the direction is the name, and E Street is somewhere else.
// But "West Avenue N" is the west end of Avenue N.
fn is_named_for_direction(words: [Text]) -> Bool {
  match words {
    ["north" | "south" | "east" | "west", kind] => street_type(kind) is not none
    ["north" | "south" | "east" | "west", "street" | "st", ..] =>
      words[2..].all(word => direction(word) is not none)
    else => false
  }
}

fn short_form(word: Str) -> [Str]? {
  street_type(word) else direction(word) else other_abbreviation(word)
}

table street_type(word: Str) -> [Str]? {
  "street" or "saint" or "st" => ["st"]
  "avenue" or "av" or "ave"   => ["ave"]
  "road" or "rd"              => ["rd"]
  "drive" or "dr"             => ["dr"]
  "lane" or "ln"              => ["ln"]
  "court" or "ct"             => ["ct"]
  "place" or "pl"             => ["pl"]
  "circle" or "cir"           => ["cir"]
  "square" or "sq"            => ["sq"]
  "terrace" or "ter"          => ["ter"]
  "boulevard" or "blvd"       => ["blvd"]
  "parkway" or "pkwy"         => ["pkwy"]
  "highway" or "hwy"          => ["hwy"]
  else                        => none
}

// Northeast becomes the two words that N.E. and North East do.
table direction(word: Str) -> [Str]? {
  "north" or "n"      => ["n"]
  "south" or "s"      => ["s"]
  "east" or "e"       => ["e"]
  "west" or "w"       => ["w"]
  "northeast" or "ne" => ["n", "e"]
  "northwest" or "nw" => ["n", "w"]
  "southeast" or "se" => ["s", "e"]
  "southwest" or "sw" => ["s", "w"]
  else                => none
}

// Fifth becomes the two words that 5th does.
table other_abbreviation(word: Str) -> [Str]? {
  "mount"       => ["mt"]
  "fort"        => ["ft"]
  "trail"       => ["trl"]
  "way"         => ["wy"]
  "first"       => ["1", "st"]
  "second"      => ["2", "nd"]
  "third"       => ["3", "rd"]
  "fourth"      => ["4", "th"]
  "fifth"       => ["5", "th"]
  "sixth"       => ["6", "th"]
  "seventh"     => ["7", "th"]
  "eighth"      => ["8", "th"]
  "ninth"       => ["9", "th"]
  "tenth"       => ["10", "th"]
  "eleventh"    => ["11", "th"]
  "twelfth"     => ["12", "th"]
  "thirteenth"  => ["13", "th"]
  "fourteenth"  => ["14", "th"]
  "fifteenth"   => ["15", "th"]
  "sixteenth"   => ["16", "th"]
  "seventeenth" => ["17", "th"]
  "eighteenth"  => ["18", "th"]
  "nineteenth"  => ["19", "th"]
  "twentieth"   => ["20", "th"]
  else          => none
}

// Step 3. Words are joined by spaces, but initials by nothing, since people write them either way.
fn with_initials_joined(words: [Str]) -> Text {
  shapes = words.map(word => shape_of(word))
  var key = ""
  for at, word in words {
    if at > 0
        and not run_together(shapes.get(at - 2), shapes[at - 1], shapes[at], shapes.get(at + 1)) {
      key.add(" ")
    }

    key.add(word)
  }

  key
}

// `letters` is a longer word whose letters would each be an `initial`. That takes in "mlk", and
// "oak" too, since nothing tells the two apart. So it's only ever joined to a letter beside a
// number.
type Shape = number | initial | letters | other

fn shape_of(word: Str) -> Shape {
  if word[0].is_digit() { return :number }
  if not word.bytes.all(letter => is_initial(letter)) { return :other }
  if word.size == 1 { :initial } else { :letters }
}

// A letter that may be a direction stays apart, so that N. M.L.K. Blvd is North MLK Blvd.
fn is_initial(letter: u8) -> Bool { letter is 'a'..='z' and letter is not 'n' | 's' | 'e' | 'w' }

// Whether `left` and `right` are joined, given the words on either side of them. The first row also
// joins a letter that step 1 has split from its number, so C.R. A1A begins "cra". The next two rows
// do the same where the initials were typed as one word.
table run_together(before: Shape?, left: Shape, right: Shape, after: Shape?) -> Bool {
  _             | :initial | :initial | _             => true  // M.L.K. is MLK.
  _             | :letters | :initial | some(:number) => true  // CR A1A is C.R. A1A.
  some(:number) | :initial | :letters | _             => true  // 9A CR is 9A C.R.
  _             | _        | _        | _             => false
}
