// Saves a picture where `-o` says. It never overwrites a description, and only replaces a file
// that's empty or begins as a picture does.
import file_details
import io
import ./scene

pub table WouldOverwrite | what: LogLine {
  description            | "a description"
  other_file             | "a file that isn't a picture"
}

pub fn save_picture(path: Path, svg: Str) {
  claim before io.save_or_print(out, _) {
    any holds_description(checked) returned false { identical(out, checked) }
  }

  claim before io.save_or_print(out, _) {
    (any saving_replaces(checked) returned false { identical(out, checked) })
      or any is_empty_or_picture(checked) returned true { identical(out, checked) }
  }

  if holds_description(path) { fail WouldOverwrite.description }
  if saving_replaces(path) and not is_empty_or_picture(path) { fail WouldOverwrite.other_file }
  io.save_or_print(path, add => add(svg))
}

// This goes by what the file holds, since a pipe doesn't say which files it came from, and may have
// changed or joined them on the way, as in `sed … FILE | ant - -o FILE`.
fn holds_description(path: Path) -> Bool {
  stat = io.stat(path) else return false
  if stat.kind is not :file { return false }

  var reader = io.reader(path)
  while reader.read_line() is some(line) {
    if scene.has_description_line(line.utf8_lossy()) { return true }
  }

  false
}

// Saving replaces a regular file, unless it's reached by a link that stands for standard output or
// standard error, as /dev/stdout does. `io.is_same_file` can't tell that from `-o FILE >> FILE`.
fn saving_replaces(path: Path) -> Bool {
  if io.stat(path)?.kind != :file { return false }
  is_link = file_details.metadata(path, follow: false)?.kind == :link
  not is_link or Disk.save_target(path) is :other(_)
}

fn is_empty_or_picture(path: Path) -> Bool {
  claim never uses files except [files.read]
  claim every contents: List<u8> {
    if succeeds and io.holds(path.display(), contents) {
      result == (contents.is_empty() or contents.starts_with("<svg"))
    }
  }

  var reader = io.reader(path)
  reader.fill("<svg".size) == 0 or reader.buffered().starts_with("<svg")
}
