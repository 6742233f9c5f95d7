// Quantities with hundreds of sources, which are stored in another way than a few are.

import moments { Fraction, Quantity }
import ./samples { coin, either, fair, lines }

test "a long total keeps every source, and a refusal names the earliest that's shared" {
  is_named = each(false, true)
  var totals = List.filled(1, coin("0"))
  for i in 1..=800 {
    sum = (copy totals[i - 1]).add(coin("{i}"))
    totals.push(if is_named { sum.named("{i}") } else { sum })
  }

  for at, total in totals[..800] {
    for i in 0..800 { expect total.depends_on("{i}") == (i <= at) }
    expect (copy totals[800]).add(coin("{at}")) fails :shared_source("{at}")
    expect (copy total).named("a").mul(totals[800]) fails :shared_source("0")
  }
}

fn coins(count: Size) -> Quantity {
  var total = Quantity.constant(Fraction(0))
  for i in 0..count { total = total.add(coin("coin {i}")) }
  total
}

// The lines of the coins from `start` up to `end`, which tie, and so are in order of name.
fn tied_lines(start: Size, end: Size, variance: Fraction) -> Text {
  names = List.filled_by(end - start, i => "coin {start + i}").sorted()
  names.map(name => "{name} {variance}").join(", ")
}

test "a product with a long total has a line for every source" {
  total = coins(300).mul(fair("pace", Fraction(9, 10), Fraction(11, 10)))
  expect total.mean() == Fraction(150) and total.variance() == Fraction(1203, 4)
  expect lines(total) == "pace 225, {tied_lines(0, 300, Fraction(1, 4))}; 3/4"
}

test "a mixture of long totals has one line for a source that's in both" {
  total = either("season", coins(300), coins(600))
  (in_both, in_one) = (tied_lines(0, 300, Fraction(1, 4)), tied_lines(300, 600, Fraction(1, 8)))
  expect total.mean() == Fraction(225) and total.variance() == Fraction(11_475, 2)
  expect lines(total) == "season 5625, {in_both}, {in_one}; 0"
}

fn named_ones(count: Size) -> Quantity {
  var total = Quantity.constant(Fraction(0))
  for i in 0..count {
    total = total.add(Quantity.constant(Fraction(1)).named("{i}")) catch _ {
      panic("the names differ")
    }
  }

  total
}

const many_ones = named_ones(255)

test "a const can hold a quantity with 255 sources" {
  expect many_ones.breakdown().inputs.size == 255
}

const one_more = many_ones.mul(Quantity.constant(Fraction(1)).named("factor")) catch _ {
  panic("the names differ")
}

test "a product freezes nothing, so a const can hold one with more" {
  expect one_more.breakdown().inputs.size == 256
}
