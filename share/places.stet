// Where a patch is.
import unicode

// A form shows the message that follows each `where`.
pub type Street = Text
  where not unicode.trim(it).is_empty() and it.char_count() <= 80,
    "Enter a street, in up to 80 characters."

pub type HouseNumber = Int where 1 <= it <= 999_999, "Enter a house number, such as 214."

pub table Surface | label: Str {
  sidewalk        | "Sidewalk"
  driveway        | "Driveway"
  lawn            | "Lawn"
}

pub data Spot { house: HouseNumber, street: Street, surface: Surface }

pub fn Spot.address(self) -> Text { "{@house} {unicode.trim(@street)}" }
