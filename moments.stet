// Random quantities held as their mean, spread, skew and tail weight, which combine exactly.

pub module

import ./src/fraction

pub type Fraction = fraction.Fraction
