// The power sums of some data or of an equation's roots, or those that were given as totals. Each
// is only worked out once.

import ./equation { Equation }
import ./fraction { Fraction }
import ./meaning { Point, Valuation, point_at }
import ./proofs/generator_laws { generator_of_first }
import ./root_power_sums { RootPowerSums }

type Source = data([Fraction]) | totals([Fraction]) | roots(RootPowerSums)

pub type PowerSums { source: Source, known: Map<Int, Fraction> }
  claim every at: Valuation {
    if @are_for(at) {
      every k, sum in @known { sum.value() == at.generator(k) }
    }
  }

// Says that these are the power sums of the valuation's point. Nothing is proved about roots.
pub spec fn PowerSums.are_for(self, at: Valuation) -> Bool {
  at.form == :power_sum and match @source {
    :data(data) => at.point == point_at(data)
    :totals(totals) => at.point.has_totals(totals)
    :roots(_) => false
  }
}

pub fn PowerSums.of_data(data: [Fraction]) -> PowerSums {
  claim result.are_for(Valuation { form: :power_sum, point: point_at(data) })

  PowerSums { source: :data(data), known: Map() }
}

pub fn PowerSums.of_totals(totals: [Fraction]) -> PowerSums {
  claim every point: Point {
    if point.has_totals(totals) { result.are_for(Valuation { form: :power_sum, point }) }
  }

  PowerSums { source: :totals(totals), known: Map() }
}

pub fn PowerSums.of_roots(take equation: Equation) -> PowerSums {
  PowerSums { source: :roots(RootPowerSums.of(equation)), known: Map() }
}

pub fn PowerSums.get(edit self, k: Int) -> Fraction {
  claim every at: Valuation {
    if (old self).are_for(at) { @are_for(at) and result.value() == at.generator(k) }
  }

  if @known.get(k) is some(sum) { return sum }

  sum = match edit @source {
    :data(data) => power_sum_of(data, k)
    :totals(totals) => totals[k - 1]
    :roots(of_roots) => of_roots.get(k)
  }

  @known[k] = sum
  sum
}

fn power_sum_of(data: [Fraction], k: Int) -> Fraction {
  spec at = Valuation { form: :power_sum, point: point_at(data) }
  claim result.value() == at.generator(k)

  var sum = Fraction(0)
  proof generator_laws.first_generators(0, k, at)
  for done, x in data {
    invariant sum.value() == generator_of_first(done, k, at)

    proof generator_laws.next_power(done, k, at)
    sum = sum.add(x.pow(k))
  }

  sum
}
