// Values that are filed under keys, with any number to a key.

pub type Index<K: Key + Copy + Owned, V: Equal + Copy + Owned> { lists: Map<K, List<V>> }

pub fn Index.new<K: Key + Copy + Owned, V: Equal + Copy + Owned>() -> Index<K, V> {
  Index { lists: Map() }
}

pub fn Index.at(self, key: K) -> [V] {
  if @lists.get(key) is some(list) { list[..] } else { [] }
}

pub fn Index.add(edit self, key: K, value: V) {
  claim every k: K {
    every v: V {
      @at(k).has(v) == ((old self).at(k).has(v) or (k == key and v == value))
    }
  }

  @lists.get_or_insert(key, []).push(value)
}

pub fn Index.remove(edit self, key: K, value: V) {
  claim every k: K {
    every v: V {
      @at(k).has(v) == ((old self).at(k).has(v) and not (k == key and v == value))
    }
  }

  if edit @lists.get(key) is some(list) { list.retain(other => other != value) }
}
