// Finding a key in a map, with a guess at where it is.

// Maps that are alike have their keys in much the same order, so a guess saves most hashing.
pub inline fn position_of<K: Key, V: Any>(key: K, map: Map<K, V>, guess: Size) -> Int? {
  claim result == map.position(key)

  if guess < map.size and map.key_at(guess) == key { return guess }
  map.position(key)
}
