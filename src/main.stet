// The command line. This is the only module that touches files or prints.
import cli
import io
import system
import ./picture/page
import ./report
import ./scene { SceneError }

// Follows an ant straight across glued square sheets. A description looks like this:
//
//     sheets A B
//     glue A.right B.left
//     glue B.right A.left twist
//     ant A at 1/2 1/3 slope 1/9
data Options {
  description: cli.FileOrDash,  // a file, or - for standard input
  out: cli.File?,               // where to write the animated SVG
}

Options is cli.Cli { description as "DESCRIPTION", out as "-o --out FILE" }

type WouldOverwrite {}

// Fails if the description is the file that the picture would replace, even through `< FILE`.
fn read_description(input: Path?, out: Path?) -> List<u8> {
  if input is some(path) {
    if out is some(picture) and io.is_same_file(path, picture) { fail WouldOverwrite {} }
    return io.reader(path).read_all()
  }

  file = io.open_stdin() else return io.read_stdin()
  if out is some(picture) and io.stat(picture) is some(stat) and stat.is_same_file(file.stat()) {
    fail WouldOverwrite {}
  }

  file.read_all()
}

// A pipe doesn't say which file it came from, as in `cat FILE | ant - -o FILE`, so this goes by
// what the file holds.
fn holds_text(path: Path, text: Str) -> Bool {
  stat = io.stat(path) else return false
  stat.kind is :file and stat.size == text.size and io.read(path) == text.bytes
}

fn run(options: Options) {
  text = read_description(options.description.path(), options.out?.path()).into_text()
    else fail SceneError { message: "the description isn't UTF-8 text" }
  described = scene.parse(text)

  // The picture comes first, since `| head` can end the program partway through the story.
  if options.out is some(out) {
    picture = out.path()
    if holds_text(picture, text) { fail WouldOverwrite {} }
    io.save_or_print(picture, add => add(page.draw(described)))
  }

  io.with_stdout(add => report.tell(described, line => add("{line}\n")))
}

// The only thing that's ever written is the picture, to a file that was seen not to hold the text
// that was parsed.
claim never uses files except [files.read, io.save_or_print]

claim before io.save_or_print(out, _) {
  any scene.parse(text) returned _ {
    any holds_text(path, checked) returned false { checked == text and identical(out, path) }
  }
}

fn main() -> u8 {
  options = cli.read<Options>("ant") catch e { return cli.report(e) }
  run(options) catch e {
    return match e {
      SceneError(mistake) => io.report(1, "ant: {system.unquoted_line(mistake.explanation())}")
      WouldOverwrite(_) => io.report(2, "ant: the picture would overwrite the description")
      io.Error(reason) => io.report(2, "ant: {reason}")
    }
  }

  0
}
