// Which slopes a survey tries, and in what order.
import /src/ant { Heading }

// The largest rise or run in a survey.
pub type Reach = Int where 1 <= it <= largest_reach
pub const largest_reach = 50

pub spec fn is_surveyed(slope: Heading, reach: Reach) -> Bool {
  -reach <= slope.rise <= reach and -reach <= slope.run <= reach and slope.rise.gcd(slope.run) == 1
}

// Whether it's less than half a turn counterclockwise from 0/1.
fn is_in_first_half(slope: Heading) -> Bool {
  slope.rise > 0 or (slope.rise == 0 and slope.run > 0)
}

// Within one half of the turn, the later slope is to the left of the earlier one.
pub fn comes_before(first: Heading, second: Heading) -> Bool {
  if is_in_first_half(first) != is_in_first_half(second) { return is_in_first_half(first) }
  i128(first.run) * second.rise > i128(first.rise) * second.run
}

// They go counterclockwise from 0/1.
pub fn slopes_within(reach: Reach) -> List<Heading> {
  claim every slope: Heading { result.has(slope) == is_surveyed(slope, reach) }
  claim result.all_distinct(slope => slope)
  claim result.sorted((first, second) => comes_before(first, second))

  var slopes = List<Heading>()
  for rise in -reach..reach + 1 {
    for run in -reach..reach + 1 {
      invariant slopes.all_distinct(slope => slope)
      invariant every slope: Heading {
        slopes.has(slope) == (is_surveyed(slope, reach) and (slope.rise, slope.run) < (rise, run))
      }

      if rise.gcd(run) == 1 { slopes.push(Heading { rise, run }) }
    }
  }

  slopes.sort_with((first, second) => comes_before(first, second))
  slopes
}
