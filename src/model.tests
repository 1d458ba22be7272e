// A slow and obvious version of the spec, which calls none of the program's functions.
import ./market { Bundle, Group, Market }

// Amounts are in hundredths. Our own offers have a margin, and the others have none.
pub data Offer { gb: Int, price: Int, margin: Int? }

pub fn surplus(group: Group, offer: Offer) -> Int {
  var value = 0
  for nth in 1..=offer.gb {
    if group.values.first_where(tier => nth <= tier.up_to_gb) is some(tier) {
      value += tier.per_gb.units
    }
  }

  value - offer.price
}

// Lists every offer in the order that breaks ties, and takes the first of the best.
pub fn purchase(market: Market, menu: [Bundle], group: Group) -> Offer {
  var offers = menu.sorted_by(bundle => -bundle.gb).map(bundle => Offer {
    gb: bundle.gb,
    price: bundle.price.units,
    margin: bundle.price.units
      - market.cost_per_bundle.units
      - market.cost_per_gb.units * bundle.gb,
  })

  for rival in market.rivals {
    offers.push(Offer { gb: rival.gb, price: rival.price.units, margin: none })
  }

  offers.push(Offer { gb: 0, price: 0, margin: none })
  offers.first_where(offer => offers.all(other => surplus(group, other) <= surplus(group, offer)))
    else panic("one offer is the best")
}

pub fn margin(market: Market, menu: [Bundle]) -> Int {
  market.groups.sum(group => group.customers * (purchase(market, menu, group).margin else 0))
}
