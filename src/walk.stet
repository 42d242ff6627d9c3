// Follows the ant from seam to seam, until its path closes or something stops it.
part proofs/walk

import ./ant { Ant, crossing_can_be_undone }
import ./fraction { Fraction }
import ./paper { Edge, Paper, Seam }
import ./square { Corner, Side }

// One straight stretch across one sheet. `near_repeat` is the ant as it passes its starting point
// with another heading or handedness, if it does.
pub data Leg { start: Ant, end: Ant, outcome: Outcome, near_repeat: Ant? = none }

pub type Outcome = crosses(Crossing) | ends(Ending)
pub type Ending = closed | corner(Corner) | free_edge(Side)

// The ant leaves by `side`, and reappears as `arrival`.
pub data Crossing { side: Side, seam: Seam, arrival: Ant }

// Each step changes one of the ant's numerators by 1, or both.
pub fn Leg.steps(self) -> Int {
  across = @end.x.at.numerator - @start.x.at.numerator
  up = @end.y.at.numerator - @start.y.at.numerator
  max(across.abs(), up.abs())
}

spec fn is_only_on(ant: Ant, side: Side) -> Bool {
  ant.is_on(side) and ant.along(side).at.is_inside()
}

fn is_at(ant: Ant, corner: Corner) -> Bool {
  ant.is_on(corner.horizontal_side) and ant.is_on(corner.vertical_side)
}

// The rules for a leg of a walk that began as `home`.
pub spec fn Leg.is_right(self, paper: Paper, home: Ant) -> Bool {
  reaches_edge = @end == @start.advanced(@start.steps_to_edge())
    and every steps in 1..=@start.steps_to_edge() { not @start.advanced(steps).repeats(home) }

  match @outcome {
    :ends(:closed) => @end.repeats(home)
      and any steps in 1..=@start.steps_to_edge() { @end == @start.advanced(steps) }
    :ends(:corner(corner)) => reaches_edge and is_at(@end, corner)
    :ends(:free_edge(side)) => reaches_edge
      and is_only_on(@end, side)
      and paper.seam_at(Edge { sheet: @end.sheet, side }) is none
    :crosses(crossing) => reaches_edge
      and is_only_on(@end, crossing.side)
      and paper.seam_at(Edge { sheet: @end.sheet, side: crossing.side }) == crossing.seam
      and crossing.arrival == @end.crossed(crossing.side, crossing.seam)
  }
}

// A near repeat really is one, and every visit to the starting point either is one or closes the
// path.
pub spec fn Leg.has_right_near_repeat(self, home: Ant) -> Bool {
  is_real = if @near_repeat is some(ant) {
    ant.is_at_place_of(home)
      and not ant.repeats(home)
      and any steps in 1..=@start.steps_to_edge() { ant == @start.advanced(steps) }
  } else {
    true
  }

  is_real and every steps in 1..=@start.steps_to_edge() {
    there = @start.advanced(steps)
    if there.is_at_place_of(home) {
      if @outcome is :ends(:closed) { @end == there } else { @near_repeat == there }
    }
  }
}

fn leg_from(start: Ant, paper: Paper, home: Ant) -> Leg {
  claim never panics
  claim result.start == start and result.is_right(paper, home)
  claim result.has_right_near_repeat(home)

  back_home = start.steps_to_place_of(home).map(steps => start.advanced(steps))
  if back_home is some(ant)
      and ant.heading() == home.heading()
      and ant.is_mirrored == home.is_mirrored {
    return Leg { start, end: ant, outcome: :ends(:closed) }
  }

  end = start.advanced(start.steps_to_edge())
  Leg { start, end, outcome: outcome_at_edge(end, paper), near_repeat: back_home }
}

fn outcome_at_edge(ant: Ant, paper: Paper) -> Outcome {
  if Corner.all.first_where(each => is_at(ant, each)) is some(corner) {
    return :ends(:corner(corner))
  }

  side = Side.all.first_where(each => ant.is_on(each)) else panic("the ant has reached an edge")
  seam = paper.seam_at(Edge { sheet: ant.sheet, side }) else return :ends(:free_edge(side))
  :crosses(Crossing { side, seam, arrival: ant.crossed(side, seam) })
}

// A walk in progress. It keeps no legs, so a long one takes no more memory than a short one.
pub type Walk {
  pub readonly home: Ant,
  pub readonly ant: Ant,
  pub readonly crossings: Int = 0,
  pub readonly twisted_crossings: Int = 0,
  pub readonly ending: Ending? = none,
}
  claim @home.is_inside()
  claim if @crossings == 0 and @ending is none { @ant == @home }
  claim 0 <= @twisted_crossings <= @crossings
  claim (@ant.is_mirrored != @home.is_mirrored) == (@twisted_crossings % 2 == 1)
  claim if @ending is some(:closed) { @ant.repeats(@home) and @twisted_crossings % 2 == 0 }
  claim @ant.x.resolution() == @home.x.resolution()
  claim @ant.has_axes_of(@home)

// With its first heading, the ant has its first denominators, so it can't step over a repeat.
pub proof fn repeats_fall_on_whole_steps(walk: Walk) {
  require walk.ant.x.pace == walk.home.x.pace, walk.ant.y.pace == walk.home.y.pace
  claim walk.ant.x.at.denominator == walk.home.x.at.denominator
  claim walk.ant.y.at.denominator == walk.home.y.at.denominator
}

// Whichever way it's turned, the ant's denominators are multiples of those of the place that it was
// given, so it can't step over a near repeat either.
pub proof fn start_falls_on_whole_steps(walk: Walk, x: Fraction, y: Fraction) {
  require Ant.place(walk.home.sheet, x, y, walk.home.heading()) == walk.home
  claim walk.ant.x.at.denominator % x.denominator == 0
  claim walk.ant.y.at.denominator % y.denominator == 0
}

pub fn Walk.new(home: Ant) -> Walk {
  require home.is_inside()
  claim result.home == home
    and result.ant == home
    and result.crossings == 0
    and result.ending is none

  Walk { home, ant: home }
}

pub fn Walk.next_leg(edit self, paper: Paper) -> Leg? {
  claim @home == old @home
  claim (result is none) == (old @ending is not none)
  claim if result is none { self == old self }
  claim if result is some(leg) { leg.start == old @ant and leg.is_right(paper, @home) }
  claim if result is some(leg) { leg.has_right_near_repeat(@home) }
  claim if result is some(leg) {
    match leg.outcome {
      :ends(ending) => self == Walk { ..old self, ant: leg.end, ending }
      :crosses(crossing) => @ant == crossing.arrival
        and @ending is none
        and @crossings == old @crossings + 1
        and @twisted_crossings
          == old @twisted_crossings + if crossing.seam.is_twisted { 1 } else { 0 }
    }
  }

  if @ending is not none { return none }

  leg = leg_from(@ant, paper, @home)
  match leg.outcome {
    :ends(ending) => {
      @ant = leg.end
      @ending = ending
    }
    :crosses(crossing) => {
      @ant = crossing.arrival
      @crossings += 1
      if crossing.seam.is_twisted { @twisted_crossings += 1 }
    }
  }

  leg
}

pub spec fn Leg.leads_to(self, ant: Ant) -> Bool {
  @outcome is :crosses(crossing) and crossing.arrival == ant
}

pub spec fn are_connected(legs: [Leg]) -> Bool {
  every index in 1..legs.size { legs[index - 1].leads_to(legs[index].start) }
}

pub spec fn Leg.crosses_twist(self) -> Bool {
  @outcome is :crosses(crossing) and crossing.seam.is_twisted
}

// These are the first legs of the walk that begins as `home`, with none left out.
pub spec fn begin_walk(legs: [Leg], paper: Paper, home: Ant) -> Bool {
  (legs.size == 0 or legs[0].start == home)
    and are_connected(legs)
    and every leg in legs { leg.is_right(paper, home) }
}

// The rules leave no choice, so the picture and the story, which each follow the ant, can't differ.
pub proof fn there_is_one_walk(first: [Leg], second: [Leg], index: Int, paper: Paper, home: Ant) {
  require begin_walk(first, paper, home), begin_walk(second, paper, home)
  require 0 <= index < min(first.size, second.size)
  claim first[index].start == second[index].start and first[index].end == second[index].end
  claim first[index].outcome == second[index].outcome
  decreases index

  if index > 0 { there_is_one_walk(first, second, index - 1, paper, home) }
  same_start_has_same_leg(first[index], second[index], paper, home)
}

proof fn same_start_has_same_leg(first: Leg, second: Leg, paper: Paper, home: Ant) {
  require first.is_right(paper, home), second.is_right(paper, home), first.start == second.start
  claim first.end == second.end and first.outcome == second.outcome

  // A leg passes the starting point at most once.
  spec back_home = first.start.steps_to_place_of(home)
  prove (first.outcome is :ends(:closed)) == (second.outcome is :ends(:closed))
  prove if first.outcome is :ends(:closed) {
    back_home is some(steps) and first.end == first.start.advanced(steps) == second.end
  }
}

pub spec fn places_on_edge(home: Ant) -> Int { max(home.x.at.denominator, home.y.at.denominator) }

// For each place along an edge, there are 32 ways to enter a sheet: by 4 sides, with 4 headings and
// with either handedness.
pub spec fn most_crossings(paper: Paper, home: Ant) -> Int {
  32 * paper.names.size * places_on_edge(home)
}

// The ant never reappears in the same way twice, so however it's followed, it runs out of
// crossings.
pub proof fn every_walk_ends(legs: [Leg], paper: Paper, home: Ant) {
  require home.is_inside(), begin_walk(legs, paper, home)
  claim legs.all_distinct(leg => leg.start)
  claim legs.size - 1 <= most_crossings(paper, home)

  prove every later in 0..legs.size {
    every earlier in 0..later { legs[later].start != legs[earlier].start }
  } by {
    legs_begin_differently(legs, earlier, later, paper, home)
  }

  if legs.size > 0 { count_arrivals(legs, paper, home) }
}

// By this many crossings the trail fills a sheet, and a browser is slow to open many more.
pub const most_drawn_crossings = 500

// Returns the legs up to the last crossing that's drawn, and the one after it. If that leg crosses
// a seam too, the walk goes on, and `@ending` is still none.
pub fn Walk.first_legs(edit self, paper: Paper) -> List<Leg> {
  require @crossings == 0, @ending is none
  claim terminates
  claim succeeds           // Every walk gets a picture.
  claim @crossings <= 501  // The ant goes no further than is drawn, which bounds time and memory.
  claim @home == old @home
  claim begin_walk(result, paper, @home)

  // It stops short exactly when the walk really has more than 500 crossings.
  claim (@ending is none) == (@crossings > 500)
  claim match @ending {
    none => result.size == 501 and result[500].leads_to(@ant)
    some(ending) => result.size == @crossings + 1
      and result[@crossings].outcome == :ends(ending)
      and result[@crossings].end == @ant
  }

  claim @twisted_crossings == result.count(leg => leg.crosses_twist())
  claim every leg in result { leg.has_right_near_repeat(@home) }

  var legs = List<Leg>()
  while @crossings <= most_drawn_crossings and @next_leg(paper) is some(leg) {
    invariant @home == old @home and begin_walk(legs, paper, @home)
    invariant legs.size == @crossings + if @ending is none { 0 } else { 1 }
    invariant if legs.size > 0 and @ending is none { legs[legs.size - 1].leads_to(@ant) }
    invariant if @ending is some(ending) {
      legs[legs.size - 1].outcome == :ends(ending) and legs[legs.size - 1].end == @ant
    }

    invariant @twisted_crossings == legs.count(each => each.crosses_twist())

    decreases most_drawn_crossings + 1 - legs.size

    legs.push(leg)
  }

  legs
}
