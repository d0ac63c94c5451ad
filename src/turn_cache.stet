// A cache that's told each key's turns in advance, and keeps its value only until the last of them.

pub type TurnCache<K: Key + Copy + Owned, V> { pub values: Map<K, V>, turns: Map<K, Int> }

pub fn TurnCache.new() -> TurnCache<K, V> { TurnCache { values: Map(), turns: Map() } }

pub fn TurnCache.add_turn(edit self, key: K) { @turns.increment(key) }

// Returns how many turns the key has after this one.
pub fn TurnCache.later_turns(self, key: K) -> Int {
  (@turns.get(key) else panic("every turn was added")) - 1
}

// Drops the key's value if that was its last turn.
pub fn TurnCache.end_turn(edit self, key: K) {
  edit left = @turns.get(key) else panic("every turn was added")
  left -= 1
  if left == 0 { _ = @values.swap_remove(key) }
}
