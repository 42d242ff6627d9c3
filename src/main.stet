// The command line. This is the only module that touches files or prints.
import cli
import io
import system
import ./report
import ./scene { SceneError }

// Follows an ant straight across glued square sheets. A description looks like this:
//
//     sheets A B
//     glue A.right B.left
//     glue B.right A.left twist
//     ant A at 1/2 1/3 slope 1/9
data Options { description: cli.FileOrDash }

Options is cli.Cli { description as "DESCRIPTION" }

fn run(options: Options) {
  text = io.reader_or_stdin(options.description.path()).read_all().into_text()
    else fail SceneError { message: "the description isn't UTF-8 text" }
  described = scene.parse(text)
  io.with_stdout(add => report.tell(described, line => add("{line}\n")))
}

fn main() -> u8 {
  options = cli.read<Options>("ant") catch e { return cli.report(e) }
  run(options) catch e {
    return match e {
      SceneError(mistake) => io.report(1, "ant: {system.unquoted_line(mistake.explanation())}")
      io.Error(reason) => io.report(2, "ant: {reason}")
    }
  }

  0
}
