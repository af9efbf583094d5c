// Where a patch is, where a dig is, and whether the two overlap.
import text_search
import unicode

// A form shows the message that follows each `where`.
pub type Street = Text
  where not unicode.trim(it).is_empty() and it.char_count() <= 80,
    "Enter a street, in up to 80 characters."

pub type HouseNumber = Int where 1 <= it <= 999_999, "Enter a house number, such as 214."

pub table Surface | label: Str {
  sidewalk        | "Sidewalk"
  driveway        | "Driveway"
  lawn            | "Lawn"
}

pub data Spot { house: HouseNumber, street: Street, surface: Surface }

pub fn Spot.address(self) -> Text { "{@house} {unicode.trim(@street)}" }

pub fn Spot.title(self) -> Text { "{@surface.label} at {@address()}" }

// Two reports are of the same patch if they have the same key.
pub fn Spot.key(self) -> Text { "{@house} {street_key(@street)} {@surface.name}" }

pub table Side | label: Str {
  both         | "Both sides"
  odd          | "Odd side"
  even         | "Even side"
}

// The houses that a dig runs past, including the first and the last.
pub data Stretch { street: Street, first_house: HouseNumber, last_house: HouseNumber, side: Side }

pub fn Stretch.has_house(self, house: HouseNumber) -> Bool {
  claim result
    == (@first_house <= house <= @last_house
      and not (@side is :odd and house % 2 == 0)
      and not (@side is :even and house % 2 == 1))

  if house < @first_house or house > @last_house { return false }
  match @side {
    :both => true
    :odd => house % 2 == 1
    :even => house % 2 == 0
  }
}

pub fn Stretch.covers(self, spot: Spot) -> Bool {
  @has_house(spot.house) and street_key(@street) == street_key(spot.street)
}

pub fn Stretch.address(self) -> Text {
  if @first_house == @last_house { return "{@first_house} {unicode.trim(@street)}" }
  "{@first_house}–{@last_house} {unicode.trim(@street)}"
}

// Residents and crews spell one street in many ways, so streets are compared by this.
pub fn street_key(street: Str) -> Text {
  var plain = text_search.fold(unicode.trim(street))
  for mark in ["'", "’", "`", "´"] { plain = plain.replace(mark, "") }
  var spaced = ""
  for char in plain.chars {
    spaced.push_char(if separates_words(char) { ' ' } else { char })
  }

  words = spaced.split(' ').list().filter(word => not word.is_empty())

  // In "East Street" the direction is the name, and E Street is somewhere else.
  if words is [name, last]
      and name is "north" | "south" | "east" | "west"
      and street_type(last) is some(short) {
    return "{name} {short}"
  }

  words.map(word => Text(street_type(word) else direction(word) else word)).join(" ")
}

fn separates_words(char: Char) -> Bool {
  char == '\u{a0}' or (char <= '~' and char is not 'a'..='z' | '0'..='9')
}

table street_type(word: Str) -> Str? {
  "street" or "saint" or "st" => "st"
  "avenue" or "av" or "ave"   => "ave"
  "road" or "rd"              => "rd"
  "drive" or "dr"             => "dr"
  "lane" or "ln"              => "ln"
  "court" or "ct"             => "ct"
  "place" or "pl"             => "pl"
  "circle" or "cir"           => "cir"
  "square" or "sq"            => "sq"
  "terrace" or "ter"          => "ter"
  "boulevard" or "blvd"       => "blvd"
  "parkway" or "pkwy"         => "pkwy"
  "highway" or "hwy"          => "hwy"
  else                        => none
}

// "N.E." has lost its periods by now, so it's two words.
table direction(word: Str) -> Str? {
  "north"             => "n"
  "south"             => "s"
  "east"              => "e"
  "west"              => "w"
  "northeast" or "ne" => "n e"
  "northwest" or "nw" => "n w"
  "southeast" or "se" => "s e"
  "southwest" or "sw" => "s w"
  else                => none
}
