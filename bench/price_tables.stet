// A long method of which each call runs little, for bench/prices.stet and layered.tests.

import layered { Expr }

pub fn price_of(row: Int) -> Int { 1000 + 3 * row }

// allow(may-not-terminate): Each half has fewer rows than the whole.
// It gives the price of the row that's its argument.
pub fn price_table(first: Int, end: Int) -> Expr<Text> {
  if end - first == 1 { return :int(price_of(first)) }
  middle = (first + end) / 2
  :when(:less(:argument(0), :int(middle)), price_table(first, middle), price_table(middle, end))
}
