// Each batch changes the pond's flows by a fixed amount, whatever else is stocked. So verdicts and
// profit are both measured with just these mixes: no fish, and one batch of each species.
part proofs/singles

import big { Integer }
import ./limits { sum_of }
import ./pond { Pond }
import ./proofs/blends { Blend }
import ./rules { State }

pub fn empty_mix(pond: Pond) -> List<Int> {
  claim result == no_fish(pond)

  List.filled(pond.carp.size, 0)
}

pub fn single_mix(pond: Pond, species: Size) -> List<Int> {
  require species < pond.carp.size
  claim result == one_batch(pond, species)

  var mix = empty_mix(pond)
  mix[species] = 1
  mix
}

pub spec fn no_fish(pond: Pond) -> [Int] { range_list(0, pond.carp.size).map(_ => 0) }

pub spec fn one_batch(pond: Pond, species: Int) -> [Int] {
  range_list(0, pond.carp.size).map(at => if at == species { 1 } else { 0 })
}
