// A map from names, and a set of them, that are cheap to copy, since copies share most of their
// entries. Stet copies a running total that's kept in a list or a map, each time that it's added
// to.

// Fewer entries than this are quick to copy. They aren't frozen, since Stet refuses a `const` that
// holds a `Frozen`. README.md gives callers this limit.
const smallest_layer = 256

// Where layers have the same name, the newest one's value counts.
internal type LayeredMap<V: Copy + Owned> {
  // The oldest is first, and each is at least twice the size of the next, so there are few.
  frozen: List<Frozen<Map<Text, V>>> = [],
  newest: Map<Text, V> = Map(),
  internal readonly size: Size = 0,
}

internal fn LayeredMap.new() -> LayeredMap<V> {
  claim every name: Text { result.lookup(name) is none }

  LayeredMap {}
}

internal fn LayeredMap.get(self, name: Str) -> read V? {
  claim identical(result, @lookup(name))

  if @newest.get(name) is some(value) { return value }
  for layer in reverse @frozen {
    if layer.get(name) is some(value) { return value }
  }

  none
}

internal fn LayeredMap.put(edit self, name: Str, take value: V) {
  claim every each: Text {
    identical(@lookup(each), if each == name { some(value) } else { (old self).lookup(each) })
  }

  if @newest.put(name, value) is none and not @frozen.any(layer => layer.has(name)) { @size += 1 }
}

// Returns the entries, in the order that their names were first put.
internal fn LayeredMap.to_map(self) -> Map<Text, V> {
  claim every name: Text { identical(result.get(name), @lookup(name)) }

  if @frozen.is_empty() { return @newest }  // This copies the map without hashing it again.
  var all = Map<Text, V>()
  for layer in @frozen { all = covered(all, layer.value) }

  covered(all, @newest)
}

// Returns the names, in the order that they were put. One that's in several layers is repeated.
internal fn LayeredMap.names(self) -> List<Text> {
  claim every name: Text { result.has(name) == (@lookup(name) is not none) }

  var names = List<Text>()
  for at, layer in @frozen {
    invariant every name: Text {
      names.has(name) == (lookup_in(@frozen[..at], name) is not none)
    }

    names.append(layer.keys())
  }

  names + @newest.keys()
}

// Lets later copies share the entries so far, unless few are new.
internal fn LayeredMap.freeze(edit self) {
  claim every name: Text { identical(@lookup(name), (old self).lookup(name)) }

  if @newest.size >= smallest_layer { @add_layer() }
}

// Layers of like size are merged, so in all, an entry moves about once for each time that the map
// doubles.
fn LayeredMap.add_layer(edit self) {
  claim every name: Text { identical(@lookup(name), (old self).lookup(name)) }

  while @frozen.last() is some(last) and last.size < 2 * @newest.size {
    decreases @frozen.size

    @newest = covered(@frozen.remove(@frozen.size - 1).into_owned(), @newest)
  }

  @frozen.push(Frozen.of(replace(edit @newest, Map())))
}

fn covered<V: Copy + Owned>(take older: Map<Text, V>, newer: Map<Text, V>) -> Map<Text, V> {
  claim every name: Text {
    identical(result.get(name), newer.get(name) else (old older).get(name))
  }

  for name, value in newer { older[name] = value }
  older
}

// A set is a map with nothing for its values, so that the layers are only written once.
internal type LayeredSet { entries: LayeredMap<()> = LayeredMap() }

internal fn LayeredSet.new() -> LayeredSet {
  claim every name: Text { not result.has(name) }

  LayeredSet {}
}

internal fn LayeredSet.has(self, name: Str) -> Bool {
  claim result == (@entries.lookup(name) is not none)

  @entries.get(name) is not none
}

internal fn LayeredSet.size(self) -> Size { @entries.size }

internal fn LayeredSet.names(self) -> List<Text> {
  claim every name: Text { result.has(name) == @has(name) }

  @entries.names()
}

internal fn LayeredSet.add_all(edit self, names: [Text]) {
  claim every name: Text { @has(name) == ((old self).has(name) or names.has(name)) }

  for name in names { @entries.put(name, ()) }
}

internal fn LayeredSet.freeze(edit self) {
  claim every name: Text { @has(name) == (old self).has(name) }

  @entries.freeze()
}

// The claims are written in terms of these definitions.

internal spec fn LayeredMap.lookup(self, name: Text) -> V? {
  @newest.get(name) else lookup_in(@frozen, name)
}

spec fn lookup_in<V: Copy + Owned>(layers: [Frozen<Map<Text, V>>], name: Text) -> V? {
  last = layers.last() else return none
  last.get(name) else lookup_in(layers[..layers.size - 1], name)
}
