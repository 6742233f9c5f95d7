// The named inputs that a quantity depends on, and the variance that each causes by itself.
//
// A sum or a name changes only a few of a long total's inputs, so `merged` and `named` freeze the
// rest, and the next copy of the total is cheap. A product, a random sum or a mixture rescales
// every part, which costs more than a copy, so freezing would save it nothing. It would also stop a
// caller's `const` from holding the result.

import ./fraction { Fraction }
import ./layers { LayeredMap, LayeredSet }

internal type Sources {
  // An input stays here even if its part is 0, since the quantity can still depend on it.
  parts: LayeredMap<Fraction> = LayeredMap(),
  // The inputs inside a quantity that was named. Their variance is in that name's part, but the
  // quantity still depends on them. One may have a part too, as from another branch of a mixture.
  hidden: LayeredSet = LayeredSet(),
}
  claim every name: Text {
    if @parts.lookup(name) is some(part) { part.top() >= 0 }
  }

internal fn Sources.empty() -> Sources {
  claim every name: Text { not result.has(name) }

  Sources {}
}

internal fn Sources.has(self, name: Str) -> Bool {
  claim result == (@parts.lookup(name) is not none or @hidden.has(name))

  @parts.get(name) is not none or @hidden.has(name)
}

// Returns each part, by its input's name.
internal fn Sources.all_parts(self) -> Map<Text, Fraction> {
  claim every _, part in result { part.top() >= 0 }
  claim every name: Text, part: Fraction {
    if @has_one_part(name, part) { result.size == 1 and result.get(name) == part }
  }

  parts = @parts.to_map()

  // A larger map would have two different names.
  prove if parts.size > 1 {
    parts.keys()[0] != parts.keys()[1] and parts.has(parts.keys()[0]) and parts.has(parts.keys()[1])
  }

  parts
}

// Those with a part come first, so a refusal mentions one of them if it can.
fn Sources.names(self) -> List<Text> {
  claim every name: Text { result.has(name) == @has(name) }

  @parts.names() + @hidden.names()
}

// How many names it takes to walk the inputs.
fn Sources.size(self) -> Int { @parts.size + @hidden.size() }

// Returns the name of an input that both have.
internal fn Sources.shared_with(self, other: Sources) -> Text? {
  claim if result is some(name) { @has(name) and other.has(name) }
  claim if result is none {
    every name: Text { not (@has(name) and other.has(name)) }
  }

  // Either may be a running total, so only the smaller is walked.
  if @size() < other.size() { @first_also_in(other) } else { other.first_also_in(self) }
}

fn Sources.first_also_in(self, other: Sources) -> Text? {
  for name in @names() {
    if other.has(name) { return name }
  }

  none
}

internal fn Sources.add(edit self, name: Str, take part: Fraction) {
  proved require part.top() >= 0
  claim every each: Text { @has(each) == ((old self).has(each) or each == name) }

  @parts.put(name, if @parts.get(name) is some(earlier) { earlier.add(part) } else { part })
}

// Adds each of the other's inputs, with its part multiplied by `factor`.
internal fn Sources.add_all(edit self, other: Sources, factor: Fraction) {
  proved require factor.top() >= 0
  claim every name: Text { @has(name) == ((old self).has(name) or other.has(name)) }

  parts = other.all_parts()
  for name, part in parts {
    invariant every each: Text {
      @has(each) == ((old self).has(each) or (parts.has(each) and not _rest.has(each)))
    }

    @add(name, part.mul(factor))
  }

  @hidden.add_all(other.hidden.names())
}

// Returns the inputs of both. The smaller goes into the larger, so that a running total is cheap.
internal fn Sources.merged(take self, take other: Sources) -> Sources {
  claim every name: Text {
    result.has(name) == ((old self).has(name) or (old other).has(name))
  }

  if @size() < other.size() { swap(edit self, edit other) }
  @add_all(other, Fraction(1))
  @parts.freeze()
  @hidden.freeze()
  self
}

// Returns the same inputs, hidden behind one that causes all of the variance.
internal fn Sources.named(take self, name: Str, variance: Fraction) -> Sources {
  proved require variance.top() >= 0
  claim every each: Text { result.has(each) == ((old self).has(each) or each == name) }
  claim result.has_one_part(name, variance)

  var hidden = take @hidden
  hidden.add_all(@parts.names())
  hidden.freeze()

  var sources = Sources { hidden }
  sources.add(name, variance)
  sources
}

// The claims are written in terms of this definition.

// Whether this name has this part, and no other has one.
internal spec fn Sources.has_one_part(self, name: Text, part: Fraction) -> Bool {
  @parts.lookup(name) == part and every other: Text {
    if other != name { @parts.lookup(other) is none }
  }
}
