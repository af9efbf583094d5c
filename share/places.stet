// Where a patch is, where a dig is, and whether the two overlap.
import text_search
import unicode

pub const max_street_length = 80

// A form shows the message that follows each `where`.
pub type Street = Text
  where not unicode.trim(it).is_empty() and it.char_count() <= max_street_length,
    "Enter a street, in up to 80 characters."

pub type HouseNumber = Int where 1 <= it <= 999_999, "Enter a house number, such as 214."

pub table Surface | label: Str {
  sidewalk        | "Sidewalk"
  driveway        | "Driveway"
  lawn            | "Lawn"
}

pub data Spot { house: HouseNumber, street: Street, surface: Surface }

pub fn Spot.address(self) -> Text { "{@house} {unicode.trim(@street)}" }

pub fn Spot.title(self) -> Text { "{@surface.label} at {@address()}" }

// Two reports are of the same patch if they have the same key.
pub fn Spot.key(self) -> Text { "{@house} {street_key(@street)} {@surface.name}" }

pub table Side | label: Str {
  both         | "Both sides"
  odd          | "Odd side"
  even         | "Even side"
}

// The houses that a dig runs past, including the first and the last.
pub data Stretch { street: Street, first_house: HouseNumber, last_house: HouseNumber, side: Side }

pub fn Stretch.has_house(self, house: HouseNumber) -> Bool {
  claim result
    == (@first_house <= house <= @last_house
      and not (@side is :odd and house % 2 == 0)
      and not (@side is :even and house % 2 == 1))

  if house < @first_house or house > @last_house { return false }
  match @side {
    :both => true
    :odd => house % 2 == 1
    :even => house % 2 == 0
  }
}

pub fn Stretch.covers(self, spot: Spot) -> Bool {
  @has_house(spot.house) and street_key(@street) == street_key(spot.street)
}

pub fn Stretch.address(self) -> Text {
  if @first_house == @last_house { return "{@first_house} {unicode.trim(@street)}" }
  "{@first_house}–{@last_house} {unicode.trim(@street)}"
}

// Residents and crews spell one street in many ways, so streets are compared by this.
pub fn street_key(street: Str) -> Text {
  words = words_in(street)
  var key = ""
  for index, word in words {
    if index > 0 and not (is_initial(words[index - 1]) and is_initial(word)) { key.add(" ") }
    key.add(if index == 0 and is_named_for_direction(words) { word } else { shortest(word) })
  }

  key
}

fn words_in(street: Str) -> List<Text> {
  var spaced = ""
  for char in text_search.fold(street).chars {
    if char is '\'' | '’' | '`' | '´' or unicode.is_default_ignorable(char) { continue }
    spaced.push_char(if separates_words(char) { ' ' } else { char })
  }

  spaced.words().list().map(word => Text(word))
}

fn separates_words(char: Char) -> Bool {
  char < ' ' or char.is_space() or unicode.is_punctuation_or_symbol(char)
}

// A letter that may be a direction stays apart, so that N. M.L.K. Blvd is North MLK Blvd.
fn is_initial(word: Str) -> Bool {
  word.size == 1 and word[0] is 'a'..='z' and word is not "n" | "s" | "e" | "w"
}

// In "East Street" and "East Street NW" the direction is the name, and E Street is somewhere else.
// But "West Avenue N" is the west end of Avenue N.
fn is_named_for_direction(words: [Text]) -> Bool {
  match words {
    ["north" | "south" | "east" | "west", kind] => street_type(kind) is not none
    ["north" | "south" | "east" | "west", "street" | "st", ..] =>
      words[2..].all(word => direction(word) is not none)
    else => false
  }
}

fn shortest(word: Str) -> Text {
  street_type(word) else direction(word) else other_abbreviation(word) else word
}

table street_type(word: Str) -> Str? {
  "street" or "saint" or "st" => "st"
  "avenue" or "av" or "ave"   => "ave"
  "road" or "rd"              => "rd"
  "drive" or "dr"             => "dr"
  "lane" or "ln"              => "ln"
  "court" or "ct"             => "ct"
  "place" or "pl"             => "pl"
  "circle" or "cir"           => "cir"
  "square" or "sq"            => "sq"
  "terrace" or "ter"          => "ter"
  "boulevard" or "blvd"       => "blvd"
  "parkway" or "pkwy"         => "pkwy"
  "highway" or "hwy"          => "hwy"
  else                        => none
}

// "N.E." has lost its periods by now, so it's two words.
table direction(word: Str) -> Str? {
  "north" or "n"      => "n"
  "south" or "s"      => "s"
  "east" or "e"       => "e"
  "west" or "w"       => "w"
  "northeast" or "ne" => "n e"
  "northwest" or "nw" => "n w"
  "southeast" or "se" => "s e"
  "southwest" or "sw" => "s w"
  else                => none
}

table other_abbreviation(word: Str) -> Str? {
  "mount"       => "mt"
  "fort"        => "ft"
  "trail"       => "trl"
  "way"         => "wy"
  "first"       => "1st"
  "second"      => "2nd"
  "third"       => "3rd"
  "fourth"      => "4th"
  "fifth"       => "5th"
  "sixth"       => "6th"
  "seventh"     => "7th"
  "eighth"      => "8th"
  "ninth"       => "9th"
  "tenth"       => "10th"
  "eleventh"    => "11th"
  "twelfth"     => "12th"
  "thirteenth"  => "13th"
  "fourteenth"  => "14th"
  "fifteenth"   => "15th"
  "sixteenth"   => "16th"
  "seventeenth" => "17th"
  "eighteenth"  => "18th"
  "nineteenth"  => "19th"
  "twentieth"   => "20th"
  else          => none
}
