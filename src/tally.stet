// How many farms are on both lists, and on only one.
import ./linkage { Linkage }

pub data Tally { both: Size = 0, land_only: Size = 0, subsidy_only: Size = 0 }

pub fn of_village(found: Linkage) -> Tally {
  claim result.both == found.pairs.count(pair => pair.is_link())
  claim result.both + result.land_only == found.land.size
  claim result.both + result.subsidy_only == found.subsidy.size

  both = found.link_count()
  Tally { both, land_only: found.land.size - both, subsidy_only: found.subsidy.size - both }
}

pub fn pooled(tallies: [Tally]) -> Tally {
  var whole = Tally {}
  for part in tallies { whole = whole.plus(part) }
  whole
}

pub fn Tally.plus(self, part: Tally) -> Tally {
  Tally {
    both: @both + part.both,
    land_only: @land_only + part.land_only,
    subsidy_only: @subsidy_only + part.subsidy_only,
  }
}

pub fn Tally.without(self, part: Tally) -> Tally {
  Tally {
    both: @both - part.both,
    land_only: @land_only - part.land_only,
    subsidy_only: @subsidy_only - part.subsidy_only,
  }
}

// The number of distinct farms.
pub fn Tally.seen(self) -> Int { @both + @land_only + @subsidy_only }

pub fn Tally.shorter_list(self) -> Int { @both + min(@land_only, @subsidy_only) }

// The same two lists with this many more links, or fewer if it's negative.
pub fn Tally.relinked(self, more: Int) -> Tally {
  require -@both <= more <= min(@land_only, @subsidy_only)

  Tally { both: @both + more, land_only: @land_only - more, subsidy_only: @subsidy_only - more }
}
