// A random quantity. The files in quantity/ have the ways to describe one, to combine several, and
// to ask about the result.

part quantity/inputs, quantity/combinations, quantity/mixtures, quantity/questions
part quantity/vocabulary, proofs/input_tables, proofs/names, proofs/whole_thresholds

import ./averages { AverageLimit }
import ./breakdown { Breakdown, break_down }
import ./capacity { SafeCapacity, SafeFloor, is_risk }
import ./formulas
import ./fraction { Fraction, products_agree, restate, sums_agree }
import ./multiples { is_multiple }
import ./percentiles { Estimate }
import ./problem { Problem }
import ./range { Range, are_draws, random_sum_holds }
import ./rational { Rational, total, whole }
import ./sources { Sources }
import ./summary { Moments }
import ./tails { Guarantee }

// Every input has a name. Inputs with different names are taken to be independent, and inputs with
// the same name to be one source.
pub type Quantity { pub readonly moments: Moments, pub readonly range: Range, sources: Sources }

pub fn Quantity.mean(self) -> Fraction { @moments.mean }

pub fn Quantity.variance(self) -> Fraction {
  claim result.top() >= 0

  @moments.variance
}

// Whether the input with this name went into the quantity, even inside a part that was named.
pub fn Quantity.depends_on(self, name: Str) -> Bool { @sources.has(name) }
