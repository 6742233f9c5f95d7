// The named inputs that a quantity depends on, and the variance that each causes by itself.

import ./fraction { Fraction }

internal type Sources {
  // An input stays here even if its part is 0, since the quantity can still depend on it.
  internal readonly parts: Map<Text, Fraction> = Map(),
  // The inputs inside a quantity that was named. Their variance is in that name's part, but the
  // quantity still depends on them. One may have a part too, as from another branch of a mixture.
  hidden: Set<Text> = Set(),
}
  claim every _, part in @parts { part.top() >= 0 }

internal fn Sources.empty() -> Sources {
  claim every name: Text { not result.has(name) }

  Sources {}
}

internal fn Sources.has(self, name: Str) -> Bool { @parts.has(name) or @hidden.has(name) }

// How many names it takes to walk the inputs.
fn Sources.size(self) -> Int { @parts.size + @hidden.size }

// Returns the name of an input that both have.
internal fn Sources.shared_with(self, other: Sources) -> Text? {
  claim if result is some(name) { @has(name) and other.has(name) }
  claim if result is none {
    every name: Text { not (@has(name) and other.has(name)) }
  }

  // Either may be a running total, so only the smaller is walked.
  fewer = if @size() < other.size() { self } else { other }
  for name, _ in fewer.parts {
    if @has(name) and other.has(name) { return name }
  }

  for name in fewer.hidden {
    if @has(name) and other.has(name) { return name }
  }

  none
}

internal fn Sources.add(edit self, name: Str, part: Fraction) {
  proved require part.top() >= 0
  claim every each: Text { @has(each) == ((old self).has(each) or each == name) }

  @parts[name] = if @parts.get(name) is some(earlier) { earlier.add(part) } else { part }
}

// Adds each of the other's inputs, with its part multiplied by `factor`.
internal fn Sources.add_all(edit self, other: Sources, factor: Fraction) {
  proved require factor.top() >= 0
  claim every name: Text { @has(name) == ((old self).has(name) or other.has(name)) }

  for name, part in other.parts { @add(name, part.mul(factor)) }
  @hidden.add_all(other.hidden)
}

// Returns the inputs of both. The smaller goes into the larger, so that a running total is cheap.
internal fn Sources.merged(take self, take other: Sources) -> Sources {
  claim every name: Text {
    result.has(name) == ((old self).has(name) or (old other).has(name))
  }

  if @size() < other.size() { swap(edit self, edit other) }
  @add_all(other, Fraction(1))
  self
}

// Returns the same inputs, hidden behind one that causes all of the variance.
internal fn Sources.named(take self, name: Str, variance: Fraction) -> Sources {
  proved require variance.top() >= 0
  claim every each: Text { result.has(each) == ((old self).has(each) or each == name) }
  claim result.has_one_part(name, variance)

  var hidden = take @hidden
  for inner, _ in @parts { hidden.add(inner) }

  var sources = Sources { hidden }
  sources.add(name, variance)
  sources
}

internal spec fn Sources.has_one_part(self, name: Text, part: Fraction) -> Bool {
  @parts.size == 1 and @parts.get(name) == part
}
