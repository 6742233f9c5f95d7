// Random quantities held as their mean, spread, skew and tail weight, which combine exactly.

pub module

import ./src/averages
import ./src/breakdown
import ./src/capacity
import ./src/fraction
import ./src/percentiles
import ./src/problem
import ./src/quantity
import ./src/range
import ./src/rational
import ./src/summary
import ./src/tails

// A random quantity, which is an input or a combination of inputs.
pub type Quantity = quantity.Quantity

// A row of a table of outcomes.
pub type Outcome = quantity.Outcome

// One of the quantities that a mixture chooses among.
pub type Branch = quantity.Branch

// An exact number of any size.
pub type Fraction = fraction.Fraction

// A mean and a variance, with the third and fourth central moments if they're known.
pub type Moments = summary.Moments

// What's known of the values that a quantity can take.
pub type Range = range.Range

// A variance, split among the inputs that cause it.
pub type Breakdown = breakdown.Breakdown

// One input's part of a variance.
pub type Contribution = breakdown.Contribution

// A limit that a tail's chance is sure not to exceed.
pub type Guarantee = tails.Guarantee

// The inequality that a guarantee comes from.
pub type Bound = tails.Bound

// A level that's guaranteed to be exceeded with no more than a given risk.
pub type SafeCapacity = capacity.SafeCapacity

// A level that's guaranteed to be missed with no more than a given risk.
pub type SafeFloor = capacity.SafeFloor

// A limit that an average overtime or idle time is sure not to exceed.
pub type AverageLimit = averages.AverageLimit

// The inequality that an average's limit comes from.
pub type AverageBound = averages.AverageBound

// An approximate percentile, which is no guarantee.
pub type Estimate = percentiles.Estimate

// The curve that an estimate was read from.
pub type Method = percentiles.Method

// Why a description, a combination or a question was refused.
pub type Problem = problem.Problem

// The numbers that the claims write formulas in. Only a proof can use one.
pub type Rational = rational.Rational
