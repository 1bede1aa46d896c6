// Finds what could be used in place of a case that isn't approved.
import ./days { Day }
import ./findings { Inspection, leaning }
import ./kitchen { Product }
import ./makers { Reading, Scheme }
import ./papers { Certificate, Withdrawal }
import ./policies { Policy }
import ./rules

// Both of its days are included.
pub data Period { first: Day, last: Day }

pub data Source { plant: Text, periods: List<Period> }
pub data Offer { product: Product, sources: List<Source> }

// Offers the products of the same kind, the refused one among them, since its other plants or dates
// may be approved. Those whose approval runs latest come first.
pub fn offers(products: [Product], kind: Str, policy: Policy, today: Day) -> List<Offer> {
  claim every offer in result {
    products.has(offer.product) and is_sound(offer, kind, policy, today)
  }

  // None is missed.
  claim every product in products {
    if product.kind == kind {
      every plant in product.maker.plants {
        every day: Day {
          if day <= today and is_offerable(day, product, policy, plant.name) {
            any offer in result {
              offer.product == product and lists(offer.sources, plant.name, day)
            }
          }
        }
      }
    }
  }

  products
    .filter(product => product.kind == kind)
    .map(product => Offer { product, sources: sources_of(product, policy, today) })
    .filter(offer => not offer.sources.is_empty())
    .sorted_by(offer => -latest_day(offer))
}

// It's of the kind that's needed, and each plant and day in it can be offered.
pub spec fn is_sound(offer: Offer, kind: Str, policy: Policy, today: Day) -> Bool {
  offer.product.kind == kind and every source in offer.sources {
    are_offerable(source.periods, offer.product, policy, source.plant)
      and every period in source.periods { period.last <= today }
  }
}

spec fn lists(sources: [Source], plant: Text, day: Day) -> Bool {
  any source in sources { source.plant == plant and includes(source.periods, day) }
}

spec fn includes(periods: [Period], day: Day) -> Bool {
  any period in periods { period.first <= day <= period.last }
}

fn latest_day(offer: Offer) -> Int {
  offer.sources.flat_map(source => source.periods.map(period => period.last)).max()
    else panic("an offer has a period")
}

fn sources_of(product: Product, policy: Policy, today: Day) -> List<Source> {
  claim every source in result {
    are_offerable(source.periods, product, policy, source.plant)
      and every period in source.periods { period.last <= today }
  }

  claim every plant in product.maker.plants {
    every day: Day {
      if day <= today and is_offerable(day, product, policy, plant.name) {
        lists(result, plant.name, day)
      }
    }
  }

  product.maker.plants
    .map(plant => Source {
      plant: plant.name,
      periods: approved_periods(product, policy, plant.name, today),
    })
    .filter(source => not source.periods.is_empty())
}

// A carton that can't be traced to its plant and day could only be referred.
spec fn is_offerable(day: Day, product: Product, policy: Policy, plant: Text) -> Bool {
  rules.is_approved_on_paper(product.papers, policy, Reading { origin: :plant(plant), day })
    and product.maker.can_trace(plant, day)
}

spec fn are_offerable(periods: [Period], product: Product, policy: Policy, plant: Text) -> Bool {
  every period in periods {
    every day: Day {
      if period.first <= day <= period.last { is_offerable(day, product, policy, plant) }
    }
  }
}

// The periods up to today in which this plant's production can be offered, oldest first.
fn approved_periods(product: Product, policy: Policy, plant: Text, today: Day) -> List<Period> {
  claim are_offerable(result, product, policy, plant)
  claim every period in result { period.last <= today }
  claim every day: Day {
    if day <= today and is_offerable(day, product, policy, plant) { includes(result, day) }
  }

  var periods = List<Period>(), first: Day = days.earliest
  loop {
    invariant every day: Day {
      if day < first and is_offerable(day, product, policy, plant) { includes(periods, day) }
    }

    invariant every period in periods { period.first <= period.last < first }

    // The records say the same of each day in this stretch, so judging its first is enough.
    last = end_of_stretch(product, first, today)
    finding = findings.judge(
      product.papers,
      policy,
      Reading { origin: :plant(plant), day: first },
      Inspection {},
    )
    proof first_day_speaks_for_all(product, policy, plant, first, last)
    if leaning(finding) is :yes and product.maker.can_trace(plant, first) {
      if periods.last() is some(before) and before.last + 1 == first {
        periods[periods.size - 1].last = last
      } else {
        periods.push(Period { first, last })
      }
    }

    if last == today { return periods }
    first = last + 1
  }
}

// The range from..to has either all of the days first..last in it, or none.
spec fn is_steady(from: Int?, to: Int?, first: Int, last: Int) -> Bool {
  not (from is some(start) and first < start <= last)
    and not (to is some(stop) and first <= stop < last)
}

spec fn are_certificates_steady(
  certificates: [Frozen<Certificate>],
  first: Int,
  last: Int,
) -> Bool {
  every certificate in certificates {
    is_steady(certificate.made_from, certificate.made_to, first, last)
  }
}

spec fn are_withdrawals_steady(withdrawals: [Frozen<Withdrawal>], first: Int, last: Int) -> Bool {
  every withdrawal in withdrawals {
    if withdrawal.scope is :production(_, from, to) { is_steady(from, to, first, last) }
  }
}

spec fn are_schemes_steady(schemes: [Scheme], first: Int, last: Int) -> Bool {
  every scheme in schemes { is_steady(scheme.used_from, scheme.used_to, first, last) }
}

// The last day, up to `limit`, before any certificate, notice or pattern begins or stops applying.
fn end_of_stretch(product: Product, first: Day, limit: Day) -> Day {
  require first <= limit

  claim first <= result <= limit
  claim are_certificates_steady(product.papers.certificates, first, result)
  claim are_withdrawals_steady(product.papers.withdrawals, first, result)
  claim are_schemes_steady(product.maker.schemes, first, result)

  var last = limit
  for certificate in product.papers.certificates {
    last = cut_short(first, last, certificate.made_from, certificate.made_to)
  }

  for withdrawal in product.papers.withdrawals {
    if withdrawal.scope is :production(_, from, to) { last = cut_short(first, last, from, to) }
  }

  for scheme in product.maker.schemes {
    last = cut_short(first, last, scheme.used_from, scheme.used_to)
  }

  last
}

fn cut_short(first: Day, last: Day, from: Day?, to: Day?) -> Day {
  var end = last
  if from is some(start) and first < start <= end { end = start - 1 }
  if to is some(stop) and first <= stop < end { end = stop }
  end
}

proof fn first_day_speaks_for_all(
  product: Product,
  policy: Policy,
  plant: Text,
  first: Day,
  last: Day,
) {
  require are_certificates_steady(product.papers.certificates, first, last)
  require are_withdrawals_steady(product.papers.withdrawals, first, last)
  require are_schemes_steady(product.maker.schemes, first, last)

  claim every day: Day {
    if first <= day <= last {
      is_offerable(day, product, policy, plant) == is_offerable(first, product, policy, plant)
    }
  }
}
