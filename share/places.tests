test "one street has one key, however it's spelled" {
  expect street_key(each("Elm St.", " ELM  street ", "elm st", "Élm\u{a0}Street")) == "elm st"
  expect street_key("North St. Mary’s Avenue") == street_key("N Saint Marys Av")
  expect street_key("North Broadway") == street_key("N. Broadway")
  expect street_key(each("5th Ave N.E.", "5th Ave NE")) == street_key("5th Avenue Northeast")
}

// A changed key can merge saved requests, or hide a dig from one. Some of these look odd, but a key
// is only ever compared with another.
test street_key {
  "Fifth Ave N.E."    => "5 th ave n e"
  "North M.L.K. Blvd" => "n mlk blvd"
  "U.S. 1"            => "u s 1"
  "East Street NW"    => "east st n w"
  "West Avenue N"     => "w ave n"
  "C.R. A1A"          => "cra 1 a"
  "CR A-1-A"          => "cra 1 a"
  "Oak A1"            => "oaka 1"
  "Oak A"             => "oak a"
  "Oak B C"           => "oak bc"
  "Route 9A Park"     => "route 9 apark"
  "Route 9A Lane"     => "route 9 a ln"
  "Route 9 Ab Cd"     => "route 9 ab cd"
  "9 N Oak"           => "9 n oak"
  "O’Neil Łąka"       => "oneil laka"
  "..."               => ""
}

test "different streets have different keys" {
  expect street_key(each("Elm Avenue", "North Elm Street", "Elmer Street")) != street_key("Elm St")
  expect street_key("East Street") != street_key("E Street")
}

// Each row has the ways to write one word.
const street_types: List<List<Text>> = [
  ["Street", "St"],
  ["Avenue", "Ave", "Av"],
  ["Road", "Rd"],
  ["Drive", "Dr"],
  ["Lane", "Ln"],
  ["Court", "Ct"],
  ["Place", "Pl"],
  ["Circle", "Cir"],
  ["Square", "Sq"],
  ["Terrace", "Ter"],
  ["Boulevard", "Blvd"],
  ["Parkway", "Pkwy"],
  ["Highway", "Hwy"],
  ["Trail", "Trl"],
  ["Way", "Wy"],
]

const directions: List<List<Text>> = [
  ["North", "N"],
  ["South", "S"],
  ["East", "E"],
  ["West", "W"],
  ["Northeast", "NE", "N.E", "North East", "North-East"],
  ["Northwest", "NW", "N.W", "North West", "North-West"],
  ["Southeast", "SE", "S.E", "South East", "South-East"],
  ["Southwest", "SW", "S.W", "South West", "South-West"],
]

// Checks that all of a row's spellings name one street, which no other row's do, and which isn't
// the street with that word left out.
fn expect_one_street_each(rows: [List<Text>], street_with: fn(Str) -> Text) {
  var keys = Set.of([street_key(street_with(""))])
  for spellings in rows {
    key = street_key(street_with(spellings[0]))
    expect keys.add(key)
    for word in spellings {
      expect street_key(street_with(word)) == key
      expect street_key(street_with("{word.upper_ascii()}.")) == key
    }
  }
}

test "each kind of street matches its own abbreviations, and no other kind" {
  expect_one_street_each(street_types, kind => "Elm {kind}")
  expect_one_street_each(street_types, kind => "Old Mill {kind}")
  expect_one_street_each(street_types, kind => "5th {kind} North")
}

test "each direction matches its own abbreviations, and no other direction" {
  expect_one_street_each(directions, way => "{way} Elm Street")
  expect_one_street_each(directions, way => "Elm Street {way}")
  expect_one_street_each(directions, way => "{way} Broadway")
}

test "a street that's named with a letter isn't the one that's named for a direction" {
  for spellings in directions[..4] {
    expect street_key("{spellings[0]} Street") != street_key("{spellings[1]} Street")
    expect_one_street_each(street_types, kind => "{spellings[0]} {kind}")
    expect_one_street_each(directions, way => "{spellings[0]} Street {way}")
    for ways in directions {
      expect street_key("{spellings[0]} St {ways[0]}") != street_key("{spellings[1]} St {ways[0]}")
    }
  }
}

test "Northwest Highway is NW Highway, since no street is named with two letters" {
  expect_one_street_each(directions[4..], way => "{way} Highway")
}

test "punctuation and spacing don't matter" {
  expect street_key(each("Elm St (North)", "Elm\tSt; North", "Elm St / North", "Elm St – North"))
    == street_key("Elm St North")
  expect street_key(each("O'Neil St", "O‘Neil St", "O`Neil St", "O´Neil St"))
    == street_key("ONeil St")
}

test "a street that's pasted with an odd space, or an invisible one, is the same street" {
  expect street_key(each("Elm\u{2009}Street", "Elm Street\u{200b}")) == street_key("Elm St")
}

test "initials can be run together" {
  expect street_key(each("North M.L.K. Blvd", "N. M. L. K. Blvd")) == street_key("N MLK Boulevard")
}

test "a number, a mount or a fort can be written out" {
  expect ["Fifth Avenue", "Mount Hope Trail", "Fort Hill Way"].map(it => street_key(it))
    == ["5th Ave", "Mt. Hope Trl", "Ft Hill Wy"].map(it => street_key(it))
}

test "E Street NW isn't East Street NW" {
  expect street_key("E Street NW") != street_key("East Street NW")
  expect street_key("E St. Louis Ave") == street_key("East Saint Louis Avenue")
  expect street_key("W Avenue N") == street_key("West Avenue N")
}

test "no space, punctuation or invisible character in Unicode makes a different street" {
  unimportant = List
    .filled_by(0xf_0000, code => code)
    .filter_map(code => Char.of(code))
    .filter(char => {
      char.is_space()
        or unicode.category(char).label.starts_with("P")
        or unicode.is_default_ignorable(char)
    })

  expect unimportant.has('¿')
  expect unimportant.count(char => street_key("{char}Elm{char} Street{char}") != "elm st") == 0
}

type Letter = Char where 'A' <= it <= 'Z'

test "any initials match with or without periods, unless one could be a direction" (
  letters: [Letter; 3],
) {
  [a, b, c] = letters
  expect street_key("{a}.{b}.{c}. Drive") == street_key("{a} {b} {c} Dr")
  if letters.any(it => it is 'N' | 'S' | 'E' | 'W') { return }
  for way in ["", "N", "South West"] {
    expect street_key("{way} {a}.{b}.{c}. Drive") == street_key("{way} {a}{b}{c} Dr")
  }
}

test "each number up to twenty is one street, in words or in figures" {
  words = """
    First Second Third Fourth Fifth Sixth Seventh Eighth Ninth Tenth Eleventh Twelfth Thirteenth
    Fourteenth Fifteenth Sixteenth Seventeenth Eighteenth Nineteenth Twentieth
    """
  var rows = List<List<Text>>()
  for index, word in words.words().list() {
    rows.push([word, "{index + 1}{["st", "nd", "rd", "th"][min(index, 3)]}"])
  }

  expect_one_street_each(rows, number => "West {number} Street")
}

test "a hyphen or a space between a letter and a digit doesn't matter" {
  expect street_key(each("Route 9-A", "Route 9 A")) == street_key("Route 9A")
  expect street_key("CR-12") == street_key("CR12")
  expect street_key("Highway A-1-A") == street_key("Highway A1A")
  expect street_key("Fifth Ave") == street_key("5th Avenue")
  expect street_key("Wilkes-Barre St") == street_key("Wilkes Barre St")
  expect street_key("C.R. A1A") == street_key("CR A-1-A")
  expect street_key(each("Route9North", "Route 9N")) == street_key("Route 9 N.")
  expect street_key("Route 9") != street_key("Route 9A")
  expect street_key("Route 1-2") != street_key("Route 12")
}

// Calls `check` with every name of up to four of these words, which are each kind that's treated
// specially: numbers, initials apart and together, directions and abbreviations.
fn each_name(check: fn([Text])) {
  vocabulary = "1 12 9A A1 A C R CR N Road Rd St First 1st Fifth 5th East Elm".words().list()
  var names: List<List<Text>> = [[]]
  for _ in 0..4 {
    names = names.flat_map(name => vocabulary.map(word => name + [Text(word)]))
    for name in names { check(name) }
  }
}

// Writes the name with `between` wherever a letter meets a digit, within a word or between two.
fn spelled_with(words: [Text], between: Str) -> Text {
  var street = "", was_digit = words[0][0].is_digit()
  for word in words {
    for at, byte in word.bytes {
      if byte.is_digit() != was_digit { street.add(between) } else if at == 0 { street.add(" ") }
      street.push_char(Char(byte))
      was_digit = byte.is_digit()
    }
  }

  street
}

test "wherever a letter meets a digit, what's between them doesn't matter" {
  set_time_limit(2m)
  each_name(words => {
    key = street_key(words.join(" "))
    for between in ["", ". –"] { expect street_key(spelled_with(words, between)) == key }
  })
}

// Saved digs and requests were matched by this key, for names of plain words.
fn earlier_key(name: [Text]) -> Text {
  words = name.map(word => word.lower_ascii())
  is_initial = words.map(word => word.size == 1 and "abcdfghijklmopqrtuvxyz".contains(word))
  var key = ""
  for index, word in words {
    if index > 0 and not (is_initial[index - 1] and is_initial[index]) { key.add(" ") }
    form = if index == 0 and is_named_for_direction(words) { none } else { short_form(word) }
    short: Text = form?.join(" ") else word
    key.add(if short[0].is_digit() { short.replace(" ", "") } else { short })
  }

  key
}

test "spellings that have matched still do, and others only come to if they have the same numbers" {
  set_time_limit(2m)
  var key_for = Map<Text, Text>(), earlier_for = Map<Text, Text>()
  each_name(words => {
    (earlier, key) = (earlier_key(words), street_key(words.join(" ")))
    expect key_for.get_or_insert(earlier, key) == key
    alike = earlier_for.get_or_insert(key, earlier)
    expect alike == earlier
      or (numbers_in(alike) == numbers_in(earlier) and numbers_in(alike) != [])
    expect alike.replace(" ", "") == earlier.replace(" ", "")
  })
}

fn numbers_in(key: Str) -> List<Text> {
  key.bytes
    .map(byte => if byte.is_digit() { byte } else { ' ' })
    .utf8_lossy()
    .words()
    .list()
    .map(it => Text(it))
}

fn covered_houses(street: Street, side: Side) -> List<Int> {
  stretch = Stretch { street: "Elm St", first_house: 10, last_house: 13, side }
  [9, 10, 11, 12, 13, 14].filter(house => stretch.covers(Spot { house, street, surface: :lawn }))
}

test "a stretch covers its first house and its last, on its own side of its own street" {
  expect covered_houses("Elm Street", :both) == [10, 11, 12, 13]
  expect covered_houses("Elm Street", :odd) == [11, 13]
  expect covered_houses("Elm Street", :even) == [10, 12]
  expect covered_houses("Oak Street", :both).is_empty()
}
