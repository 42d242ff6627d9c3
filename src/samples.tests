// Generated inputs that the tests of several modules share.
import random
import ./ant { Ant, Heading }
import ./fraction { Fraction }
import ./paper { Edge, Paper }
import ./scene { Scene, WalkScene, SurveyScene, Start }
import ./square { Side }

pub type SheetCount = Int where 1 <= it <= 5

// Each pick chooses among the edges that are still free, so that closed surfaces come up often.
pub data Gluing { first_pick: u8, second_pick: u8, is_twisted: Bool }
pub data PaperPlan { sheet_count: SheetCount, gluings: [Gluing; 10], seams_left_out: LeftOut }
pub type LeftOut = Int where 0 <= it <= 6

pub fn PaperPlan.build(self) -> Paper {
  var built = Paper.new(List.filled_by(@sheet_count, sheet => "S{sheet}"))
  var free = built.edges()
  for gluing in @gluings {
    if free.size <= 2 * @seams_left_out { break }
    first = free.remove(Int(gluing.first_pick) % free.size)
    second = free.remove(Int(gluing.second_pick) % free.size)
    built.glue(first, second, gluing.is_twisted)
  }

  built
}

// A paper of any size, whose seams join edges at random.
pub fn shuffled_paper(sheet_count: Size, seam_count: Size, seed: u32) -> Paper {
  var rng = random.new(seed), built = Paper.new(List.filled_by(sheet_count, sheet => "S{sheet}"))
  var edges = built.edges()
  rng.shuffle(edit edges)
  for pair in edges[..2 * seam_count].chunks(2) { built.glue(pair[0], pair[1], rng.below(2) == 0) }
  built
}

// Every way to glue this many sheets. There are 25 for one sheet, and 5,937 for two.
pub fn every_paper(sheet_count: Size) -> List<Paper> {
  blank = Paper.new(List.filled_by(sheet_count, sheet => "S{sheet}"))
  every_gluing(blank, blank.edges())
}

fn every_gluing(paper: Paper, undecided: [Edge]) -> List<Paper> {
  first = undecided.first() else return [paper]
  var papers = every_gluing(paper, undecided[1..])
  for second in undecided[1..] {
    for is_twisted in [false, true] {
      var glued = copy paper
      glued.glue(first, second, is_twisted)
      papers.append(every_gluing(glued, undecided[1..].filter(edge => edge != second)))
    }
  }

  papers
}

// Each seam is two sides of the sheet, and whether it's twisted.
pub fn one_sheet(seams: [(Side, Side, Bool)]) -> Paper {
  var built = Paper.new(["A"])
  for (first, second, is_twisted) in seams {
    built.glue(Edge { sheet: 0, side: first }, Edge { sheet: 0, side: second }, is_twisted)
  }

  built
}

// Each pair is the top and the bottom of a fraction.
pub fn ant_at(x: (Int, Int), y: (Int, Int), slope: (Int, Int), sheet: Size = 0) -> Ant {
  Ant.place(
    sheet,
    Fraction { numerator: x.0, denominator: x.1 },
    Fraction { numerator: y.0, denominator: y.1 },
    Heading { rise: slope.0, run: slope.1 },
  ) else panic("a test's numbers are small")
}

// A start cuts each side into two parts of these relative lengths.
pub type Part = Int where 1 <= it <= 7
pub type SmallPace = Int where -5 <= it <= 5

pub data AntPlan {
  sheet_pick: u8,
  x: (Part, Part),
  y: (Part, Part),
  rise: SmallPace,
  run: SmallPace,
} where rise != 0 or run != 0

pub fn AntPlan.sheet_in(self, paper: Paper) -> Size { Int(@sheet_pick) % paper.names.size }

pub fn AntPlan.build(self, paper: Paper) -> Ant {
  ant_at((@x.0, @x.0 + @x.1), (@y.0, @y.0 + @y.1), (@rise, @run), @sheet_in(paper))
}

// These ants often hit a corner or pass their starting point, which generated ones seldom do.
pub fn simple_ants() -> List<AntPlan> {
  parts: List<(Part, Part)> = [(1, 1), (1, 2), (2, 1)]
  var plans = List<AntPlan>()
  for x in parts {
    for y in parts {
      for rise in -2..=2 {
        for run in -2..=2 {
          if rise != 0 or run != 0 { plans.push(AntPlan { sheet_pick: 0, x, y, rise, run }) }
        }
      }
    }
  }

  plans
}

// The sheets are in rows of two.
pub fn scene_of(paper: Paper, plan: AntPlan) -> WalkScene {
  sheets: List<Size> = List.filled_by(paper.names.size, sheet => sheet)
  Scene { paper, rows: sheets.chunks(2).map(row => copy row), ant: plan.build(paper) }
}

// The plan's slope isn't used.
pub fn survey_scene_of(paper: Paper, plan: AntPlan) -> SurveyScene {
  start = Start {
    sheet: plan.sheet_in(paper),
    x: Fraction { numerator: plan.x.0, denominator: plan.x.0 + plan.x.1 },
    y: Fraction { numerator: plan.y.0, denominator: plan.y.0 + plan.y.1 },
  }

  Scene { paper, rows: scene_of(paper, plan).rows, ant: start }
}

expect every_paper(1).size == 25

pub table LineEnding | characters: Str {
  lf                 | "\n"
  cr_lf              | "\r\n"
  cr                 | "\r"
  vertical_tab       | "\u{b}"
  form_feed          | "\u{c}"
  next_line          | "\u{85}"
  line_separator     | "\u{2028}"
  paragraph          | "\u{2029}"
}

const spaces = " \t\u{a0}\u{1680}\u{2000}\u{2001}\u{2002}\u{2003}\u{2004}\u{2005}\u{2006}\u{2007}"
  + "\u{2008}\u{2009}\u{200a}\u{202f}\u{205f}\u{3000}"

pub type SpacePick = Int where 0 <= it < 18

pub fn space(pick: SpacePick) -> Text { "{spaces.char_list()[pick]}" }

expect spaces.char_count() == 18
