// One slope's walk, followed to its end and summed up.
import /src/ant { Ant, Heading }
import /src/paper { Paper }
import /src/walk { Ending, Leg, Walk, begin_walk, every_walk_ends, most_crossings }
import ./length { Length }

// The ant sets out as `home` and finishes as `end`. The legs are only for proofs, and aren't kept.
pub data Row {
  home: Ant,
  end: Ant,
  ending: Ending,
  crossings: Int,
  length: Length,
  back_mirrored_after: Int?,
  legs: ProofOnly<List<Leg>>,
}

pub fn Row.slope(self) -> Heading { @home.heading() }

spec fn passes_home_mirrored(leg: Leg) -> Bool { leg.near_repeat is some(ant) and ant.is_mirrored }

// Each leg but the last ends in a crossing, so a leg's index counts the crossings before it.
spec fn is_first_mirrored_pass(found: Int?, legs: [Leg]) -> Bool {
  match found {
    none => every leg in legs { not passes_home_mirrored(leg) }
    some(index) => 0 <= index < legs.size
      and passes_home_mirrored(legs[index])
      and every earlier in 0..index { not passes_home_mirrored(legs[earlier]) }
  }
}

// The legs are the whole walk, by the rules that the story follows, and the row says what they do.
pub spec fn Row.is_right(self, paper: Paper) -> Bool {
  begin_walk(@legs, paper, @home)
    and @crossings >= 0
    and @legs.size == @crossings + 1
    and @legs[@crossings].outcome == :ends(@ending)
    and @legs[@crossings].end == @end
    and (every leg in @legs { leg.has_right_near_repeat(@home) })
    and is_first_mirrored_pass(@back_mirrored_after, @legs)
    and @length.is_exactly(
      @legs.sum(leg => leg.steps()),
      @home.x.resolution(),
      @home.x.pace * @home.x.pace + @home.y.pace * @home.y.pace,
    )
}

pub fn Row.follow(paper: Paper, home: Ant) -> Row {
  require home.is_inside()
  claim terminates
  claim result.home == home and result.is_right(paper)

  var walk = Walk.new(home), steps: i128 = 0, back_mirrored_after: Int? = none
  var legs: ProofOnly<List<Leg>> = proof_only([])
  while walk.ending is none {
    invariant walk.home == home and begin_walk(legs, paper, home)
    invariant legs.size == walk.crossings + if walk.ending is none { 0 } else { 1 }
    invariant if legs.size > 0 and walk.ending is none { legs[legs.size - 1].leads_to(walk.ant) }
    invariant if walk.ending is some(ending) {
      legs[legs.size - 1].outcome == :ends(ending) and legs[legs.size - 1].end == walk.ant
    }

    invariant steps == legs.sum(leg => leg.steps())
    decreases most_crossings(paper, home) + 1 - legs.size

    crossings = walk.crossings
    leg = walk.next_leg(paper) else panic("the walk hasn't ended")
    steps += leg.steps()
    if back_mirrored_after is none and leg.near_repeat?.is_mirrored == true {
      back_mirrored_after = crossings
    }

    legs = proof_only(legs + [leg])
    proof every_walk_ends(legs, paper, home)
  }

  Heading { rise, run } = home.heading()
  Row {
    home,
    end: walk.ant,
    ending: walk.ending else panic("the walk has ended"),
    crossings: walk.crossings,
    length: Length.new(steps, home.steps_per_heading(), rise * rise + run * run),
    back_mirrored_after,
    legs,
  }
}

// A row's length counts each step as √(rise² + run²) / resolution. Pythagoras gives each leg just
// that length, however the seams have turned the ant. Both sides are squared, and multiplied out.
pub proof fn steps_measure_distance(walk: Walk, leg: Leg, paper: Paper) {
  require leg.start == walk.ant, leg.is_right(paper, walk.home)

  spec (x, y) = (leg.start.x.at, leg.start.y.at)
  spec across = (leg.end.x.at.numerator - x.numerator) * y.denominator * walk.home.x.resolution()
  spec up = (leg.end.y.at.numerator - y.numerator) * x.denominator * walk.home.x.resolution()
  spec steps = leg.steps() * x.denominator * y.denominator
  spec slope = walk.home.heading()
  claim leg.end.x.at.denominator == x.denominator and leg.end.y.at.denominator == y.denominator
  claim across * across + up * up
    == steps * steps * (slope.rise * slope.rise + slope.run * slope.run)

  prove leg.end.x.is_ahead_of(leg.start.x, leg.steps())
  prove leg.end.y.is_ahead_of(leg.start.y, leg.steps())
  prove across == steps * leg.start.x.pace
  prove up == steps * leg.start.y.pace
  prove leg.start.x.pace * leg.start.x.pace + leg.start.y.pace * leg.start.y.pace
    == slope.rise * slope.rise + slope.run * slope.run
  squares_scale(across, up, steps, leg.start.x.pace, leg.start.y.pace, slope.rise, slope.run)
}

proof fn squares_scale(across: Int, up: Int, scale: Int, x: Int, y: Int, rise: Int, run: Int) {
  require across == scale * x, up == scale * y, x * x + y * y == rise * rise + run * run
  claim across * across + up * up == scale * scale * (rise * rise + run * run)
}
