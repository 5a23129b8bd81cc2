// Reads the manifest: a CSV file with the columns batch, path, size and crc32.
import csv
import io
import system

// A path below the delivery's folder. Only one spelling is allowed, so a file can't be listed twice
// under two of them.
pub type RelativePath = Text where is_relative_path(it)

pub data File { path: RelativePath, size: Size, checksum: u32 }
pub data Batch { name: Text, files: List<File> } where files.size >= 1

pub type Invalid =
  | bad_csv(line: Int, csv.ErrorKind)
  | bad_cell(line: Int, Column)
  | line_break(line: Int)
  | missing_column(Column)
  | listed_twice(Text)
  | no_files

pub table Column | rule: LogLine {
  batch          | "the batch has no name"
  path           | "the path must be like a/b.tif, with no part that's empty, . or .."
  size           | "the size must be a number of bytes"
  crc32          | "the crc32 must be 8 hexadecimal digits"
}

pub Invalid is Shown {
  fn text(self) -> LogLine {
    match self {
      :bad_csv(line, kind) => "line {line}: {kind.message()}"
      :bad_cell(line, column) => "line {line}: {column.rule}"
      :line_break(line) => "line {line}: a cell has a line break: look for a stray quote"
      :missing_column(column) => "the first line names no column {column.name}"
      :listed_twice(path) => "{path} is listed twice"
      :no_files => "it lists no files"
    }
  }
}

fn is_relative_path(path: Str) -> Bool {
  not path.has(0) and path.split('/').all(name => name is not "" | "." | "..")
}

// Returns the folder and the last name of a path. The delivery's own folder is "".
pub fn split_path(path: Str) -> (Str, Str) {
  claim not result.1.has('/')
  claim if path.has('/') {
    result.0.bytes + ['/'] + result.1.bytes == path.bytes
  } else {
    result.0.is_empty() and result.1 == path
  }

  (before, after) = path.cut_last('/')
  if after is some(name) { (before, name) } else { ("", path) }
}

// Spells a path or a name of the manifest's as `io` does, which keeps some characters to stand for
// bytes that aren't UTF-8.
pub fn on_disk(path: Str) -> Text {
  claim system.raw_name_bytes(result) == path.bytes

  system.decode_file_name(path)
}

pub fn File.folder(self) -> Str { split_path(@path).0 }
pub fn File.name(self) -> Str { split_path(@path).1 }

// The claims on the inventory find a file by its folder and its name.
pub proof fn folder_and_name_make_the_path(file: File) {
  claim if file.path.has('/') {
    file.folder().bytes + ['/'] + file.name().bytes == file.path.bytes
  } else {
    file.folder().is_empty() and file.name() == file.path
  }
}

spec fn has_no_repeats(batches: [Batch]) -> Bool {
  every path: Text { times_listed(batches, path) <= 1 }
}

spec fn times_listed(batches: [Batch], path: Str) -> Int {
  batches.sum(batch => batch.files.count(file => file.path == path))
}

// Returns the batches in the order in which the manifest first names them.
pub fn load(path: Path) -> List<Batch> {
  claim if succeeds { has_no_repeats(result) }

  var input = io.reader(path)
  parse(() => input.read_until('\n'))
}

// `next_line` returns each line without its LF.
fn parse<E>(next_line: fn() -> List<u8>? fails E) -> List<Batch> {
  var rows = csv.named_line_reader(','), files_by_batch = Map<Text, List<File>>()
  loop {
    line = next_line()
    match if line is some(bytes) { add_line(edit rows, bytes) } else { rows.end() } {
      :row => files_by_batch.get_or_insert(cell(rows, :batch), []).push(parse_file(rows))
      :invalid(kind) => fail Invalid.bad_csv(rows.error_line(), kind)
      :need_input => {}
    }

    if line is none { break }
  }

  if files_by_batch.is_empty() { fail Invalid.no_files }
  var batches = List<Batch>()
  for name, files in take files_by_batch { batches.push(Batch { name, files }) }
  refuse_repeats(batches)
  batches
}

// CSV lets a quoted cell run on over lines. Two stray quotes would then hide the rows between them.
fn add_line(edit rows: csv.LineReader, line: [u8]) -> csv.LineResult {
  if rows.is_mid_row() { fail Invalid.line_break(rows.line) }
  outcome = rows.add_line(concat([line, "\n"]))

  // A lone CR breaks a line too, and the reader only refuses one that's outside quotes.
  has_lone_cr = line.find('\r') is some(at) and at < line.size - 1
  if has_lone_cr and outcome is not :invalid(:bare_cr) { fail Invalid.line_break(rows.line) }
  outcome
}

fn cell(rows: csv.LineReader, column: Column) -> Str {
  text = rows.get(column.name) else fail Invalid.missing_column(column)
  if text.is_empty() { fail Invalid.bad_cell(rows.line, column) }
  text
}

fn parse_file(rows: csv.LineReader) -> File {
  File {
    path: RelativePath.of(cell(rows, :path)) else fail Invalid.bad_cell(rows.line, :path),
    size: parse_size(cell(rows, :size)) else fail Invalid.bad_cell(rows.line, :size),
    checksum: parse_checksum(cell(rows, :crc32)) else fail Invalid.bad_cell(rows.line, :crc32),
  }
}

fn parse_size(text: Str) -> Size? { Size.of(try text.parse_digits(10)) }

// A shorter checksum is refused, since it's what the end of a cut-off manifest looks like.
fn parse_checksum(text: Str) -> u32? {
  if text.size == 8 { u32.of(try text.parse_digits(16)) } else { none }
}

// A repeated file would count twice toward a sample, and make the stated odds false.
fn refuse_repeats(batches: [Batch]) {
  claim if succeeds { has_no_repeats(batches) }

  var paths = Set<Str>()
  for done, batch in batches {
    invariant every path: Text {
      times_listed(batches[..done], path) == if paths.has(path) { 1 } else { 0 }
    }

    for at, file in batch.files {
      invariant every path: Text {
        times_listed(batches[..done], path) + batch.files[..at].count(seen => seen.path == path)
          == if paths.has(path) { 1 } else { 0 }
      }

      if paths.has(file.path) { fail Invalid.listed_twice(file.path) }
      paths.add(file.path)
    }
  }
}
