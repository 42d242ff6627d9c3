// At each moment, both views show the ant where the slow model has it.
import /src/model { ModelWalk, Sighting, model_walk }
import /src/paper { Edge, Paper }
import /src/ruler { Width }
import /src/samples { AntPlan, Gluing, PaperPlan, every_paper, scene_of, shuffled_paper }
import /src/story_model { WalkStory, walk_story }
import ./animation
import ./geometry { Point }
import ./viewer { Picture, Shape, faces_in, is_near, numbers_in, select }

table View | mark: Str {
  sheets   | "#sheets"
  unrolled | "#unrolled"
}

// The ant on one leg, and `share` of the way from its start to its end.
data Spot { leg: Size, share: F64 }

// `walk` has just the legs that should be drawn: those up to the 500th crossing, and the next one.
data Showing {
  picture: Picture,
  still: List<Shape>,
  walk: ModelWalk,
  story: WalkStory,
  stops_short: Bool,
}

fn Showing.of(paper: Paper, plan: AntPlan, width: Width? = none) -> Showing {
  picture = Picture.read(animation.draw(scene_of(paper, plan), width).svg)
  var walk = model_walk(paper, plan)
  stops_short = walk.legs.size - 1 > 500
  walk.legs.truncate(501)
  Showing {
    still: picture.still(),
    picture,
    walk,
    story: walk_story(paper, plan, width),
    stops_short,
  }
}

fn Showing.distance_to(self, spot: Spot) -> F64 {
  lengths = @walk.legs.map(leg => {
    (leg.end.x.to_float() - leg.start.x.to_float()).hypot(
      leg.end.y.to_float() - leg.start.y.to_float()
    )
  })

  lengths[..spot.leg].sum() + spot.share * lengths[spot.leg]
}

fn Showing.last_spot(self) -> Spot { Spot { leg: @walk.legs.size - 1, share: 1.0 } }
fn Showing.walk_seconds(self) -> F64 { min(2.4 * @distance_to(@last_spot()), 90.0) }

// The ant waits for a second before it sets off, and rests for four at the end.
fn Showing.time_at(self, spot: Spot) -> F64 {
  (1.0 + @walk_seconds() * @distance_to(spot) / @distance_to(@last_spot()))
    / (@walk_seconds() + 5.0)
}

// What one view has in one frame.
data Sight { walk: ModelWalk, shapes: List<Shape>, sheet_of_leg: List<Shape> }

fn Showing.sight(self, frame: [Shape], view: View) -> Sight {
  shapes = select(frame, view.mark)
  sheets = select(shapes, ".name")
  sheet_of_leg = match view {
    :sheets => @walk.legs.map(leg => sheets[leg.start.sheet])
    :unrolled => faces_in(shapes)
  }

  expect sheet_of_leg.size == @walk.legs.size
  Sight { walk: @walk, shapes, sheet_of_leg }
}

fn Sight.point(self, spot: Spot) -> Point {
  leg = @walk.legs[spot.leg]
  x = leg.start.x.to_float() * (1.0 - spot.share) + leg.end.x.to_float() * spot.share
  y = leg.start.y.to_float() * (1.0 - spot.share) + leg.end.y.to_float() * spot.share
  @sheet_of_leg[spot.leg].sheet_point(x, y)
}

fn color_of(ant: Sighting) -> Text {
  if ant.is_mirrored { ".mirrored" } else { ".unmirrored" }
}

// Each leg's trail is drawn as far as the ant has come, over a route that's drawn whole.
fn Sight.check_trail(self, tip: Spot) {
  (routes, trails) = (select(@shapes, "polyline .route"), select(@shapes, "polyline .trail"))
  expect routes.size == trails.size == @walk.legs.size
  for leg, trail in trails {
    walked = if leg < tip.leg { 1.0 } else if leg == tip.leg { tip.share } else { 0.0 }
    for (line, share) in [(routes[leg], 1.0), (trail, walked)] {
      ends = numbers_in(line.attribute("points"))
      expect is_near(line.to_page.apply(ends[0], ends[1]), @point(Spot { leg, share: 0.0 }))
      expect is_near(line.to_page.apply(ends[2], ends[3]), @point(Spot { leg, share }))
      expect line.marks.has(color_of(@walk.legs[leg].start))
    }
  }
}

// The ant's art heads along its x axis, with its leaf on its left.
fn check_pose(body: Shape, sheet: Shape, ant: Sighting) {
  (middle, head) = (body.to_page.apply(0.0, 0.0), body.to_page.apply(1.0, 0.0))
  (origin, ahead) = (sheet.sheet_point(0.0, 0.0), sheet.sheet_point(F64(ant.run), F64(ant.rise)))
  turn =
    (head.y - middle.y).atan2(head.x - middle.x) - (ahead.y - origin.y).atan2(ahead.x - origin.x)
  expect turn.cos() > 0.999999
  expect (body.to_page.is_reflection() != sheet.to_page.is_reflection()) == ant.is_mirrored
}

// There's one ant, apart from the faint ones, and it's at this spot.
fn Sight.check_ant(self, spot: Spot) {
  ant = @walk.legs[spot.leg].start
  bodies = select(@shapes, "#body g").filter(body => not body.marks.has(".ghost"))
  expect bodies.size == 1 and bodies[0].marks.has(color_of(ant))
  expect is_near(bodies[0].to_page.apply(0.0, 0.0), @point(spot))
  check_pose(bodies[0], @sheet_of_leg[spot.leg], ant)
}

// Each copy of the first sheet that shows its name has a faint ant, as the real one started.
fn Sight.check_ghosts(self) {
  home = @walk.legs[0].start
  sheets = select(@shapes, ".name #sheet{home.sheet}")
  ghosts = select(@shapes, ".ghost #body g")
  expect ghosts.size == sheets.size
  for index, ghost in ghosts {
    start = sheets[index].sheet_point(home.x.to_float(), home.y.to_float())
    expect is_near(ghost.to_page.apply(0.0, 0.0), start)
    check_pose(ghost, sheets[index], home)
  }
}

// Each crossing so far is numbered for where the ant reappeared, and on the sheets, where it left.
// The numbers stand as in the finished picture, which drawn_numbers.tests checks.
fn Sight.check_badges(self, view: View, crossed: Size, finished: [Shape]) {
  in_the_end = select(finished, "{view.mark} .badge text")
  var expected = List<(Int, Size)>()
  if not in_the_end.is_empty() {
    expect @walk.legs.size - 1 <= 24 and 100.0 * @sheet_of_leg[0].to_page.a >= 45.0
    for count in 1..=crossed {
      expected.push((count, count))
      if view is :sheets { expected.push((count, count - 1)) }
    }
  }

  badges = select(@shapes, ".badge text")
  expect badges.size == expected.size
  for index, (count, leg) in expected {
    badge = badges[index]
    expect badge.text == "{count}" and badge.to_page == in_the_end[index].to_page
    expect badge.marks.has(color_of(@walk.legs[leg].start))
  }
}

fn rings_in(shapes: [Shape]) -> List<Shape> {
  select(shapes, ".closed") + select(shapes, ".stopped")
}

fn captions_in(frame: [Shape]) -> List<Text> {
  select(frame, "#captions text").map(line => line.text)
}

fn Showing.check_walking(self, time: F64, spot: Spot) {
  frame = @picture.frame(time)
  for view in View.all {
    sight = @sight(frame, view)
    sight.check_ant(spot)
    sight.check_trail(spot)
    sight.check_badges(view, spot.leg, @still)
  }

  told = @story.legs[spot.leg]
  expect captions_in(frame) == [told.opening] + [told.passing].filter_map(line => line)
  expect rings_in(frame).is_empty()
}

const goes_on: Text = "The walk goes on: only its first 500 crossings are drawn."

fn Showing.check_finished(self, frame: [Shape]) {
  last = @last_spot()
  for view in View.all {
    sight = @sight(frame, view)
    sight.check_ant(last)
    sight.check_trail(last)
    sight.check_badges(view, last.leg, @still)
    sight.check_ghosts()

    rings = rings_in(sight.shapes)
    if @stops_short {
      expect rings.is_empty()
      continue
    }

    expect rings.size == 1 and is_near(rings[0].to_page.apply(0.0, 0.0), sight.point(last))
    expect rings[0].attribute("class") == if @walk.ending is :closed { "closed" } else { "stopped" }
  }

  expect captions_in(frame) == [if @stops_short { goes_on } else { @story.tally }]
  expect select(frame, "text .title").last()?.text
    == if @stops_short { goes_on } else { @story.ending }
}

fn Showing.check_leg(self, leg: Size) {
  for share in [0.2, 0.8] {
    @check_walking(@time_at(Spot { leg, share }), Spot { leg, share })
  }
}

test "a viewer that doesn't animate shows the finished walk" (paper: PaperPlan, ant: AntPlan) {
  showing = Showing.of(paper.build(), ant)
  showing.check_finished(showing.still)
}

test "the animation waits, walks at a steady speed and rests" (
  paper: PaperPlan,
  ant: AntPlan,
  leg_pick: u16,
) {
  showing = Showing.of(paper.build(), ant)
  loops = showing.picture.loop_seconds()
  expect loops.size == 1 and (loops[0] - showing.walk_seconds() - 5.0).abs() < 0.006

  showing.check_walking(0.5 / loops[0], Spot { leg: 0, share: 0.0 })
  showing.check_leg(Int(leg_pick) % showing.walk.legs.size)
  showing.check_leg(showing.walk.legs.size - 1)
  showing.check_finished(showing.picture.frame(1.0 - 3.9 / loops[0]))
}

test "with a width, the captions and the verdict are in millimeters" (
  paper: PaperPlan,
  ant: AntPlan,
  width: Width,
  leg_pick: u16,
) {
  showing = Showing.of(paper.build(), ant, width)
  showing.check_leg(0)
  showing.check_leg(Int(leg_pick) % showing.walk.legs.size)
  showing.check_finished(showing.still)
}

// Between them, these walks close, stop at a corner and at a free edge, and pass their start.
test "every leg is animated, on every gluing of one sheet" {
  (rise, run) = each((0, 1), (1, 1), (2, -1))
  for paper in every_paper(1) {
    showing = Showing.of(paper, AntPlan { sheet_pick: 0, x: (1, 2), y: (1, 2), rise, run })
    for leg in 0..showing.walk.legs.size { showing.check_leg(leg) }
    showing.check_finished(showing.still)
  }
}

test "on a long walk, the ant hurries" {
  paper = PaperPlan {
    sheet_count: 5,
    gluings: [Gluing { first_pick: 0, second_pick: 7, is_twisted: true }; 10],
    seams_left_out: 0,
  }.build()

  showing = Showing.of(paper, AntPlan { sheet_pick: 3, x: (1, 6), y: (1, 2), rise: 4, run: 5 })
  expect showing.picture.loop_seconds() == [95.0]
  showing.check_leg(30)
}

// Each sheet is glued to the next, and the first two seams are twisted.
fn chain(sheet_count: Size, seam_count: Size) -> Paper {
  var paper = Paper.new(List.filled_by(sheet_count, sheet => "S{sheet}"))
  for sheet in 0..seam_count {
    next = (sheet + 1) % sheet_count
    paper.glue(Edge { sheet, side: :right }, Edge { sheet: next, side: :left }, sheet < 2)
  }

  paper
}

// These rings are on each side of the limits for numbering crossings and for enlarging the ant.
test "a walk around a ring of many sheets" {
  count = each(8, 10, 16, 18, 24)
  ant = AntPlan { sheet_pick: 5, x: (1, 2), y: (1, 2), rise: 0, run: 1 }
  showing = Showing.of(chain(count, count), ant)
  showing.check_leg(count - 4)
  showing.check_finished(showing.still)
}

fn Showing.check_last_leg_and_rest(self) {
  last = Spot { leg: @walk.legs.size - 1, share: 0.5 }
  @check_walking(@time_at(last), last)
  @check_finished(@picture.frame(0.999))
}

test "a walk is drawn whole up to 500 crossings, whether it closes or is stopped" {
  set_time_limit(120s)
  crossings = each(500, 501)
  paper = chain(crossings + each(0, 1), crossings)
  showing = Showing.of(paper, AntPlan { sheet_pick: 0, x: (1, 2), y: (1, 2), rise: 0, run: 1 })
  expect showing.story.legs.size == crossings + 1
  showing.check_last_leg_and_rest()
}

// Every edge is glued, so these walks run to many hundreds of crossings.
test "the picture of a walk on a large paper is the beginning of its story" {
  set_time_limit(120s)
  paper = shuffled_paper(24, 48, u32(each(0..6)))
  showing = Showing.of(paper, AntPlan { sheet_pick: 0, x: (1, 6), y: (1, 2), rise: -4, run: 5 })
  showing.check_last_leg_and_rest()
}
