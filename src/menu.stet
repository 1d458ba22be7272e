// The rules that every menu follows. A menu is a list of bundles, from the smallest to the largest.
import ./market { Bundle }
import ./money { TopUp }

// Prices are whole multiples of the top-up, and a larger bundle always costs more.
pub spec fn is_legal(menu: [Bundle], top_up: TopUp) -> Bool {
  (every bundle in menu { bundle.price.units % top_up.units == 0 }) and every i in 0..menu.size {
    every j in i + 1..menu.size { menu[i].gb < menu[j].gb and menu[i].price < menu[j].price }
  }
}

pub type Flaw = off_top_up(Bundle) | same_size(Bundle) | not_dearer(smaller: Bundle, larger: Bundle)

// Returns the first way in which the menu breaks the rules.
pub fn find_flaw(menu: [Bundle], top_up: TopUp) -> Flaw? {
  claim (result is none) == is_legal(menu, top_up)

  for at, bundle in menu {
    if bundle.price % top_up != 0 { return :off_top_up(bundle) }
    if at == 0 { continue }
    smaller = menu[at - 1]
    if smaller.gb >= bundle.gb { return :same_size(bundle) }
    if smaller.price >= bundle.price { return :not_dearer(smaller, bundle) }
  }

  none
}
