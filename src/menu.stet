// The rules that every menu follows. A menu is a list of bundles, from the smallest to the largest.
import ./market { Bundle }
import ./money { TopUp }

// The most items that a list can hold. A proof's own lists have no limit, so a claim that passes a
// menu to ordinary code, such as `demand.choose`, has to say that it's no longer than this.
pub const max_list_size = 1 << 48

// Each item is for a larger bundle than all of those before it.
pub spec fn has_rising_sizes<T: Exact>(items: [T], gb: fn(T) -> Int) -> Bool {
  every i in 0..items.size {
    every j in i + 1..items.size { gb(items[i]) < gb(items[j]) }
  }
}

// Prices are whole multiples of the top-up, and a larger bundle always costs more.
pub spec fn is_legal(menu: [Bundle], top_up: TopUp) -> Bool {
  (every bundle in menu { bundle.price.units % top_up.units == 0 })
    and has_rising_sizes(menu, bundle => bundle.gb)
    and every i in 0..menu.size {
      every j in i + 1..menu.size { menu[i].price < menu[j].price }
    }
}

pub type Flaw = off_top_up(Bundle) | same_size(Bundle) | not_dearer(smaller: Bundle, larger: Bundle)

// Returns the first way in which the menu breaks the rules.
pub fn find_flaw(menu: [Bundle], top_up: TopUp) -> Flaw? {
  claim (result is none) == is_legal(menu, top_up)

  for at, bundle in menu {
    if bundle.price % top_up != 0 { return :off_top_up(bundle) }
    if at == 0 { continue }
    smaller = menu[at - 1]
    if smaller.gb >= bundle.gb { return :same_size(bundle) }
    if smaller.price >= bundle.price { return :not_dearer(smaller, bundle) }
  }

  none
}
