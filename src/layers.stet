// A map from names that's cheap to copy, since its copies share most of their entries. Stet copies
// a running total that's kept in a list or a map, each time that it's added to.

// Fewer entries than this are quick to copy. They aren't frozen, so a caller's `const` can hold
// them.
const smallest_layer = 256

// Where layers have the same name, the newest one's value counts.
internal type LayeredMap<V: Copy + Owned> {
  // The oldest is first, and each is at least twice the size of the next, so there are few.
  frozen: List<Frozen<Map<Text, V>>> = [],
  newest: Map<Text, V> = Map(),
  internal readonly size: Size = 0,
}

internal fn LayeredMap.new() -> LayeredMap<V> {
  claim every name: Text { result.lookup(name) is none }

  LayeredMap {}
}

internal fn LayeredMap.get(self, name: Str) -> read V? {
  claim identical(result, @lookup(name))

  if @newest.get(name) is some(value) { return value }
  for layer in reverse @frozen {
    if layer.get(name) is some(value) { return value }
  }

  none
}

internal fn LayeredMap.put(edit self, name: Str, take value: V) {
  claim every each: Text {
    identical(@lookup(each), if each == name { some(value) } else { (old self).lookup(each) })
  }

  if @newest.put(name, value) is none and not @frozen.any(layer => layer.has(name)) { @size += 1 }
}

// Returns the entries, in the order that their names were first put.
internal fn LayeredMap.to_map(self) -> Map<Text, V> {
  claim every name: Text { identical(result.get(name), @lookup(name)) }
  claim if @has_one_entry() { result.size == 1 }

  if @frozen.is_empty() { return @newest }
  var all = Map<Text, V>()
  for at, layer in @frozen {
    invariant every name: Text { identical(all.get(name), lookup_in(@frozen[..at], name)) }

    all = covered(all, layer.value)
  }

  covered(all, @newest)
}

// Lets later copies share the entries so far. Layers of like size are merged, so in all, an entry
// moves about once for each time that the map doubles.
internal fn LayeredMap.freeze(edit self, smallest: Size = smallest_layer) {
  claim every name: Text { identical(@lookup(name), (old self).lookup(name)) }

  if @newest.size < smallest { return }
  while @frozen.last() is some(last) and last.size < 2 * @newest.size {
    decreases @frozen.size

    @newest = covered(@frozen.remove(@frozen.size - 1).into_owned(), @newest)
  }

  @frozen.push(Frozen.of(replace(edit @newest, Map())))
}

fn covered<V: Copy + Owned>(take older: Map<Text, V>, newer: Map<Text, V>) -> Map<Text, V> {
  claim every name: Text {
    identical(result.get(name), newer.get(name) else (old older).get(name))
  }

  for name, value in newer { older[name] = value }
  older
}

// The claims are written in terms of these definitions.

internal spec fn LayeredMap.lookup(self, name: Text) -> V? {
  @newest.get(name) else lookup_in(@frozen, name)
}

internal spec fn LayeredMap.has_one_entry(self) -> Bool { @frozen.size == 0 and @newest.size == 1 }

spec fn lookup_in<V: Copy + Owned>(layers: [Frozen<Map<Text, V>>], name: Text) -> V? {
  last = layers.last() else return none
  last.get(name) else lookup_in(layers[..layers.size - 1], name)
}
