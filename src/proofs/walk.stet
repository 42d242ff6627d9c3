part of walk

// Why every walk ends. Each leg can be traced back to just one leg before it, and a leg that would
// lead back to the first one closes the path. So no two legs begin alike, and there are only so
// many ways to begin one.

// The ant has just come in over this side, away from its corners.
spec fn enters_by(ant: Ant, side: Side) -> Bool {
  is_only_on(ant, side) and ant.across(side).pace != 0 and not ant.heads_for(side)
}

spec fn entry_side(ant: Ant) -> Side {
  if ant.is_on(:left) { return :left }
  if ant.is_on(:right) { return :right }
  if ant.is_on(:bottom) { :bottom } else { :top }
}

spec fn has_just_entered(ant: Ant) -> Bool { enters_by(ant, entry_side(ant)) }

spec fn is_arrival(ant: Ant, paper: Paper, home: Ant) -> Bool {
  has_just_entered(ant) and ant.has_axes_of(home) and ant.sheet < paper.names.size
}

proof fn leg_leads_to_arrival(leg: Leg, next: Ant, paper: Paper, home: Ant) {
  require home.is_inside(), leg.is_right(paper, home), leg.leads_to(next)
  require leg.start == home or is_arrival(leg.start, paper, home)
  claim is_arrival(next, paper, home)

  if leg.outcome is :crosses(crossing) {
    prove leg.end.heads_for(crossing.side)
    prove enters_by(next, crossing.seam.other.side)
  }
}

proof fn later_legs_begin_at_arrivals(legs: [Leg], index: Int, paper: Paper, home: Ant) {
  require home.is_inside(), begin_walk(legs, paper, home), 1 <= index < legs.size
  claim is_arrival(legs[index].start, paper, home)
  decreases index

  if index > 1 { later_legs_begin_at_arrivals(legs, index - 1, paper, home) }
  leg_leads_to_arrival(legs[index - 1], legs[index].start, paper, home)
}

proof fn same_arrival_has_same_exit(first: Leg, second: Leg, next: Ant, paper: Paper, home: Ant) {
  require first.is_right(paper, home), first.leads_to(next)
  require second.is_right(paper, home), second.leads_to(next)
  claim first.end == second.end

  if first.outcome is :crosses(one) and second.outcome is :crosses(two) {
    prove one.seam.other == two.seam.other
    back = Seam { ..one.seam, other: Edge { sheet: first.end.sheet, side: one.side } }
    prove one.side == two.side and first.end.sheet == second.end.sheet and one.seam == two.seam
    crossing_can_be_undone(first.end, one.side, one.seam, back)
    crossing_can_be_undone(second.end, one.side, one.seam, back)
  }
}

// Of two ants that reach an edge alike, one that has just entered passes the other's place.
proof fn entering_ant_is_behind(entering: Ant, other: Ant) {
  require has_just_entered(entering)
  require entering.advanced(entering.steps_to_edge()) == other.advanced(other.steps_to_edge())
  claim other.steps_to_edge() <= entering.steps_to_edge()
  claim entering.advanced(entering.steps_to_edge() - other.steps_to_edge()) == other
}

proof fn same_exit_has_same_start(first: Leg, second: Leg, paper: Paper, home: Ant) {
  require first.is_right(paper, home), first.outcome is :crosses(_)
  require second.is_right(paper, home), second.outcome is :crosses(_)
  require first.start == home or has_just_entered(first.start), has_just_entered(second.start)
  require first.end == second.end
  claim first.start == second.start

  // If the first leg began at home, the second passes home and would have closed the path there.
  entering_ant_is_behind(second.start, first.start)

  // Otherwise each ant is behind the other, so they're in the same place.
  if first.start != home { entering_ant_is_behind(first.start, second.start) }
}

proof fn legs_begin_differently(legs: [Leg], earlier: Int, later: Int, paper: Paper, home: Ant) {
  require home.is_inside(), begin_walk(legs, paper, home), 0 <= earlier < later < legs.size
  claim legs[earlier].start != legs[later].start
  decreases earlier

  later_legs_begin_at_arrivals(legs, later, paper, home)
  if earlier > 0 and legs[earlier].start == legs[later].start {
    legs_begin_differently(legs, earlier - 1, later - 1, paper, home)
    later_legs_begin_at_arrivals(legs, later - 1, paper, home)
    if earlier > 1 { later_legs_begin_at_arrivals(legs, earlier - 1, paper, home) }
    same_arrival_has_same_exit(legs[earlier - 1], legs[later - 1], legs[later].start, paper, home)
    same_exit_has_same_start(legs[earlier - 1], legs[later - 1], paper, home)
  }
}

// Numbers the 32 ways to enter a sheet, apart from the place along the edge.
spec fn entry_kind(ant: Ant, home: Ant) -> Int {
  claim 0 <= result < 32

  side = entry_side(ant)
  is_sideways = ant.x.pace.abs() != home.x.pace.abs()
  8 * Int(side) + 4 * Int(is_sideways) + 2 * Int(ant.along(side).pace > 0) + Int(ant.is_mirrored)
}

spec fn entry_place(ant: Ant, home: Ant) -> Int {
  ant.sheet * places_on_edge(home) + ant.along(entry_side(ant)).at.numerator
}

spec fn arrival_number(ant: Ant, home: Ant) -> Int {
  32 * entry_place(ant, home) + entry_kind(ant, home)
}

proof fn arrival_number_is_in_range(ant: Ant, paper: Paper, home: Ant) {
  require is_arrival(ant, paper, home)
  claim 0 <= arrival_number(ant, home) < most_crossings(paper, home)
}

proof fn arrival_numbers_differ(first: Ant, second: Ant, paper: Paper, home: Ant) {
  require is_arrival(first, paper, home), is_arrival(second, paper, home)
  require arrival_number(first, home) == arrival_number(second, home)
  claim first == second

  prove entry_kind(first, home) == entry_kind(second, home)
  prove first.along(entry_side(first)).at.numerator < places_on_edge(home)
  prove first.sheet == second.sheet
  prove entry_side(first) == entry_side(second)
  prove first.x.pace.abs() == second.x.pace.abs() and first.y.pace.abs() == second.y.pace.abs()
}

proof fn count_arrivals(legs: [Leg], paper: Paper, home: Ant) {
  require home.is_inside(), begin_walk(legs, paper, home), legs.size > 0
  claim legs.size - 1 <= most_crossings(paper, home)

  later = legs[1..]
  prove every index in 0..later.size { is_arrival(later[index].start, paper, home) } by {
    later_legs_begin_at_arrivals(legs, index + 1, paper, home)
  }

  prove every leg in later {
    0 <= arrival_number(leg.start, home) < most_crossings(paper, home)
  } by {
    arrival_number_is_in_range(leg.start, paper, home)
  }

  prove every index in 0..later.size {
    every before in 0..index {
      arrival_number(later[index].start, home) != arrival_number(later[before].start, home)
    }
  } by {
    legs_begin_differently(legs, before + 1, index + 1, paper, home)
    if arrival_number(later[index].start, home) == arrival_number(later[before].start, home) {
      arrival_numbers_differ(later[index].start, later[before].start, paper, home)
    }
  }

  pigeonhole_in_range(later, leg => arrival_number(leg.start, home), 0, most_crossings(paper, home))
}
