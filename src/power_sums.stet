// The power sums of some data or of an equation's roots. Each is only worked out once.

import ./fraction { Fraction }
import ./roots { Roots }

type Source = data([Fraction]) | roots(Roots)

pub type PowerSums { source: Source, known: Map<Int, Fraction> }

pub fn PowerSums.of_data(data: [Fraction]) -> PowerSums {
  PowerSums { source: :data(data), known: Map() }
}

pub fn PowerSums.of_roots(take roots: Roots) -> PowerSums {
  PowerSums { source: :roots(roots), known: Map() }
}

pub fn PowerSums.get(edit self, k: Int) -> Fraction {
  if @known.get(k) is some(sum) { return sum }

  sum = match edit @source {
    :data(data) => power_sum_of(data, k)
    :roots(roots) => roots.power_sum(k)
  }

  @known[k] = sum
  sum
}

fn power_sum_of(data: [Fraction], k: Int) -> Fraction {
  var sum = Fraction(0)
  for x in data { sum = sum.add(x.pow(k)) }
  sum
}
