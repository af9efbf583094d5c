test "one street has one key, however it's spelled" {
  expect street_key(each("Elm St.", " ELM  street ", "elm st", "Élm\u{a0}Street")) == "elm st"
  expect street_key("North St. Mary’s Avenue") == street_key("N Saint Marys Av")
  expect street_key("North Broadway") == street_key("N. Broadway")
  expect street_key(each("5th Ave N.E.", "5th Ave NE")) == street_key("5th Avenue Northeast")
}

test "different streets have different keys" {
  expect street_key(each("Elm Avenue", "North Elm Street", "Elmer Street")) != street_key("Elm St")
  expect street_key("East Street") != street_key("E Street")
}

fn covered_houses(street: Street, side: Side) -> List<Int> {
  stretch = Stretch { street: "Elm St", first_house: 10, last_house: 13, side }
  [9, 10, 11, 12, 13, 14].filter(house => stretch.covers(Spot { house, street, surface: :lawn }))
}

test "a stretch covers its first house and its last, on its own side of its own street" {
  expect covered_houses("Elm Street", :both) == [10, 11, 12, 13]
  expect covered_houses("Elm Street", :odd) == [11, 13]
  expect covered_houses("Elm Street", :even) == [10, 12]
  expect covered_houses("Oak Street", :both).is_empty()
}
