// The named inputs that a quantity depends on, and the variance that each causes by itself.

import ./fraction { Fraction }

// An input stays here even if its part is 0, since the quantity can still depend on it.
internal type Sources { internal readonly parts: Map<Text, Fraction> = Map() }
  claim every _, part in @parts { part.top() >= 0 }

internal fn Sources.empty() -> Sources {
  claim every name: Text { not result.has(name) }

  Sources {}
}

internal fn Sources.has(self, name: Str) -> Bool { @parts.has(name) }

// Returns the name of an input that both have.
internal fn Sources.shared_with(self, other: Sources) -> Text? {
  claim if result is some(name) { @has(name) and other.has(name) }
  claim if result is none {
    every name: Text { not (@has(name) and other.has(name)) }
  }

  // Either may be a running total, so only the smaller is walked.
  fewer = if @parts.size < other.parts.size { @parts } else { other.parts }
  for name, _ in fewer {
    if @has(name) and other.has(name) { return name }
  }

  none
}

internal fn Sources.add(edit self, name: Str, part: Fraction) {
  proved require part.top() >= 0
  claim every each: Text { @has(each) == ((old self).has(each) or each == name) }

  @parts[name] = if @parts.get(name) is some(earlier) { earlier.add(part) } else { part }
}

// Adds each of the other's inputs, with its part multiplied by `factor`.
internal fn Sources.add_all(edit self, other: Sources, factor: Fraction) {
  proved require factor.top() >= 0
  claim every name: Text { @has(name) == ((old self).has(name) or other.has(name)) }

  for name, part in other.parts { @add(name, part.mul(factor)) }
}

// Returns the inputs of both. The smaller goes into the larger, so that a running total is cheap.
internal fn Sources.merged(take self, take other: Sources) -> Sources {
  claim every name: Text {
    result.has(name) == ((old self).has(name) or (old other).has(name))
  }

  if @parts.size < other.parts.size { swap(edit self, edit other) }
  @add_all(other, Fraction(1))
  self
}
