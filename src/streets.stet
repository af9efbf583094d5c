// Suggests streets as people type, so that they tend to name each one in the same way.
import text_search
import unicode
import server/backend { User }
import ../share/places
import ./access
import ./state { State }

const max_suggestions = 8

export query suggest(user: User, db: State, typed: Text) -> List<Text> {
  if typed.char_count() > places.max_street_length { return [] }
  var by_key = Map<Text, Text>()
  for street in access.known_streets(db, user) {
    if text_search.contains(street, typed) {
      _ = by_key.get_or_insert(places.street_key(street), Text(unicode.trim(street)))
    }
  }

  var found = by_key.values().sorted()
  found.truncate(max_suggestions)
  found
}
