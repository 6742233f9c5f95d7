// Quantities with hundreds of sources, which are stored in another way than a few are.

import moments { Fraction, Quantity }
import ./samples { coin }

test "a long total keeps every source, and a refusal names the earliest that's shared" {
  is_named = each(false, true)
  var totals = List.filled(1, coin("0"))
  for i in 1..=800 {
    sum = (copy totals[i - 1]).add(coin("{i}"))
    totals.push(if is_named { sum.named("{i}") } else { sum })
  }

  for at, total in totals[..800] {
    for i in 0..800 { expect total.depends_on("{i}") == (i <= at) }
    expect (copy totals[800]).add(coin("{at}")) fails :shared_source("{at}")
    expect (copy total).named("a").mul(totals[800]) fails :shared_source("0")
  }
}

fn named_ones(count: Size) -> Quantity {
  var total = Quantity.constant(Fraction(0))
  for i in 0..count {
    total = total.add(Quantity.constant(Fraction(1)).named("{i}")) catch _ {
      panic("the names differ")
    }
  }

  total
}

const many_ones = named_ones(255)

test "a const can hold a quantity with 255 sources" {
  expect many_ones.breakdown().inputs.size == 255
}
