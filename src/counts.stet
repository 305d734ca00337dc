// How many runners there are, or should be, of each setup.
import ./config { Setup }

pub type Counts = Map<Setup, Size>

pub spec fn count_for(counts: Counts, setup: Setup) -> Int { counts.get(setup) else 0 }

pub spec fn includes(whole: Counts, part: Counts) -> Bool {
  every setup: Setup { count_for(whole, setup) >= count_for(part, setup) }
}

pub fn combine(first: Counts, second: Counts) -> Counts {
  claim includes(result, first)

  var both = copy first
  for setup, count in second { both.get_or_insert(setup, 0) += count }
  both
}
