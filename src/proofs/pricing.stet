// Why the search can't miss a better menu.
part of pricing

proof fn halves_cover(
  study: Study,
  protection: Protection,
  whole: [PriceRange],
  cheaper: [PriceRange],
  dearer: [PriceRange],
  gaps: [Gap],
  at: Int,
  margin: Int,
) {
  require 0 <= at < whole.size, cheaper.size == whole.size, dearer.size == whole.size
  require every i in 0..whole.size {
    if i != at { cheaper[i] == whole[i] and dearer[i] == whole[i] }
  }

  require cheaper[at].gb == whole[at].gb, dearer[at].gb == whole[at].gb
  require cheaper[at].low == whole[at].low, dearer[at].high == whole[at].high
  require dearer[at].low.units == cheaper[at].high.units + 1
  require none_earns_more(study, protection, cheaper, gaps, margin),
    none_earns_more(study, protection, dearer, gaps, margin)
  claim none_earns_more(study, protection, whole, gaps, margin)
}
