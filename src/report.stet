// Words what the program prints.
import csv
import printf
import ./draw { Draw }
import ./manifest { Batch }
import ./odds { Terms }

pub fn plan(batches: [Batch], terms: Terms) -> Text {
  var text = "", files = 0, sampled = 0
  for batch in batches {
    size = odds.sample_size(batch.files.size, terms)
    text.add(
      "{printable(batch.name)}: sample {size.with_commas()} of {file_count(batch.files.size)}\n"
    )
    files += batch.files.size
    sampled += size
  }

  text + "In all: sample {sampled.with_commas()} of {file_count(files)}\n"
}

pub fn selection(draws: [Draw]) -> Text {
  var rows = csv.Writer.for_programs(',', line_ending: :lf)
  rows.write_row(["batch", "path"])
  for draw in draws {
    for file in draw.sample() { rows.write_row([draw.batch.name, file.path]) }
  }

  rows.take_text()
}

fn file_count(count: Int) -> Text { count.with_noun("file", "files") }

// Names come from the supplier, and one with a line break in it could forge a line of the report.
fn printable(name: Str) -> Text { printf.replace_control_chars(name) }
