// The command line. Only this module and saving.stet touch files or print.
import cli
import io
import system
import ./picture/animation { Drawing }
import ./picture/map
import ./report
import ./ruler { Width, largest_width }
import ./saving { WouldOverwrite, save_picture }
import ./scene { SceneError, WalkScene }
import ./survey/listing
import ./survey/slopes { Reach, largest_reach }
import ./survey/survey { Survey, TooLarge }
import ./walk { most_drawn_crossings }

// Follows an ant straight across glued square sheets. A description looks like this:
//
//     sheets A B
//     glue A.right B.left
//     glue B.right A.left twist
//     ant A at 1/2 1/3 slope 1/9
data Options {
  description: cli.FileOrDash,  // a file, or - for standard input
  out: cli.File?,               // where to write the animated SVG, or a survey's map
  survey: Reach?,               // try every slope whose rise and run are from -N to N
  mm: Width?,                   // give places in millimeters, on sheets that are N mm wide
} where mm is none or survey is none, "--mm is for one walk, and can't be used with --survey"

Options is cli.Cli {
  description as "DESCRIPTION", out as "-o --out FILE", survey as "--survey N", mm as "--mm N"
}

// What the command was asked for. Either kind can be drawn, and told in words.
type Job = walk(WalkScene, Width?) | survey(Survey)

fn Job.read(options: Options) -> Job {
  text = io.reader_or_stdin(options.description.path()).read_all().into_text()
    else fail SceneError { message: "the description isn't UTF-8 text" }
  match options.survey {
    some(reach) => :survey(Survey.new(scene.parse_survey(text), reach))
    none => :walk(scene.parse_walk(text), options.mm)
  }
}

fn Job.draw(self) -> Drawing {
  match self {
    :walk(described, width) => animation.draw(described, width)
    :survey(survey) => Drawing { svg: map.draw(survey), stops_short: false }
  }
}

fn Job.tell(self, say: fn(Str) fails io.Error) {
  match self {
    :walk(described, width) => report.tell(described, width, say)
    :survey(survey) => listing.tell(survey, say)
  }
}

fn run(options: Options) {
  job = Job.read(options)

  // The picture comes first, since `| head` can end the program partway through the words.
  if options.out?.path() is some(out) {
    drawing = job.draw()
    save_picture(out, drawing.svg)

    // An SVG isn't valid with the notice or the words after it.
    if drawing.stops_short and not io.is_same_file(out, "/dev/stderr") {
      Log.line("ant: the picture shows only the first {most_drawn_crossings} crossings")
    }

    if io.is_same_file(out, "/dev/stdout") { return }
  }

  io.with_stdout(add => job.tell(line => add("{line}\n")))
}

// `save_picture` is the only way to write a file, and comes after the description was accepted.
claim never uses files except [files.read, io.save_or_print]
claim never uses io.save_or_print except [save_picture]
claim before save_picture(_, _) { scene.parse_walk returned _ or Survey.new returned _ }

const number_options: [(Literal, Int); 2] = [("--survey", largest_reach), ("--mm", largest_width)]

// Whatever is wrong with an option's number, the message gives the range.
fn report_usage(error: cli.Error) -> u8 {
  for (option, most) in number_options {
    if is_about_number(error, option, most) {
      return cli.report(cli.invalid("ant", "{option} takes a whole number from 1 to {most}"))
    }
  }

  cli.report(error)
}

fn is_about_number(error: cli.Error, option: Str, most: Int) -> Bool {
  match error.reason {
    :two_dashes => false

    // In `ant --survey FILE`, the description was taken for the number.
    :too_few =>
      word_after(option) is some(word) and not (word.to_int() is some(n) and 1 <= n <= most)
    else => "{error.name}" == option
  }
}

fn word_after(option: Str) -> Text? {
  words = Env.args().map(word => "{word}")
  position = try words.find_last_where(word => word == option)
  words.get(position + 1)
}

fn main() -> u8 {
  options = cli.read<Options>("ant") catch e { return report_usage(e) }
  run(options) catch e {
    return match e {
      SceneError(mistake) => io.report(1, "ant: {system.unquoted_line(mistake.explanation())}")
      TooLarge(_) => io.report(
        1,
        "ant: these numbers are too large to follow exactly. Use a simpler place or a smaller survey",
      )
      WouldOverwrite(file) => io.report(2, "ant: the picture would overwrite {file.what}")
      io.Error(reason) => io.report(2, "ant: {reason}")
    }
  }

  0
}
