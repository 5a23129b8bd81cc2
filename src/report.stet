// Words what the program prints.
import csv
import printf
import ./cluster { Comparison, Tally }
import ./draw { Draw, Seed }
import ./examine { Examined }
import ./faults { Failure, Fault }
import ./follow_up { FollowUp }
import ./inventory { Inventory }
import ./manifest { Batch, split_path }
import ./sampling { Plan }
import ./terms { Terms }
import ./totals { Totals }
import ./verdict { Sampled, Verdict }

pub fn plan(batches: [Batch], terms: Terms) -> Text {
  var text = "", files = 0, sampled = 0
  for batch in batches {
    chosen = sampling.plan_for(batch, terms)
    size = chosen.sample_size
    text.add(
      "{printable(batch.name)}: sample {size.with_commas()} of {file_count(batch.files.size)}"
    )
    if terms.tolerance is not none { text.add(", allow {chosen.allowance} to fail") }
    text.push('\n')
    files += batch.files.size
    sampled += size
  }

  text + "In all: sample {sampled.with_commas()} of {file_count(files)}\n"
}

// A program needs the exact names, but a terminal would obey their control characters.
pub fn selection(draws: [Draw], is_for_terminal: Bool) -> Text {
  var rows = list_writer()
  rows.write_row(["batch", "path"])
  for draw in draws {
    for file in draw.sample() {
      if is_for_terminal {
        rows.write_row([printable(draw.batch.name), printable(file.path)])
      } else {
        rows.write_row([draw.batch.name, file.path])
      }
    }
  }

  rows.take_text()
}

pub fn list_writer() -> csv.Writer { csv.Writer.for_programs(',', line_ending: :lf) }

pub fn heading(seed: Seed, terms: Terms) -> Text {
  share = if terms.damage.parts == 0 { "any" } else { "{terms.damage} or more" }
  var text = """
    Seed: {printable(seed)}
    A batch with {share} of its files damaged is accepted at most {terms.risk} of the time.

    """
  if terms.tolerance is some(tolerance) {
    text.add("With the right names and sizes, one with {tolerance.rate} or less")
    text.add(" is rejected at most {tolerance.risk} of the time.\n")
  }

  text + "\n"
}

pub fn batch(draw: Draw, examined: Examined, terms: Terms) -> Text {
  claim result.starts_with(if examined.verdict is :accepted(_) { "ACCEPTED " } else { "REJECTED " })

  verdict_text(draw, examined.verdict, terms) + (examined.follow_up.map(follow_up_text) else "")
}

fn title_of(draw: Draw) -> Text {
  // The batch's name can't end the verdict's line, or move a terminal's cursor.
  claim every byte in result.bytes { byte >= ' ' }

  "{printable(draw.batch.name)} ({file_count(draw.batch.files.size)})"
}

fn verdict_text(draw: Draw, outcome: Verdict, terms: Terms) -> Text {
  claim if outcome is :accepted(sampled) and sampled.failures.is_empty() {
    result.bytes.count_of('\n') == 1
  }

  verdict_line(draw, outcome, terms) + match outcome {
    :failed_inventory(failures) => by_folder(failures)
    :accepted(sampled) | :failed_sample(sampled) => in_order(sampled.failures)
  }
}

fn verdict_line(draw: Draw, outcome: Verdict, terms: Terms) -> Text {
  claim if outcome is :accepted(_) { result.bytes.count_of('\n') == 1 }

  title = title_of(draw)
  sample_size = draw.plan.sample_size.with_commas()
  has_allowance = terms.tolerance is not none
  match outcome {
    :failed_inventory(failures) =>
      "REJECTED {title}: {file_count(failures.size)} failed on name or size\n"
    :accepted(sampled) if has_allowance =>
      "ACCEPTED {title}: {against_allowance(draw.plan, sampled)}\n"
    :failed_sample(sampled) if has_allowance =>
      "REJECTED {title}: {against_allowance(draw.plan, sampled)}\n"
    :accepted(_) => "ACCEPTED {title}: the sample of {sample_size} passed\n"
    :failed_sample(sampled) =>
      "REJECTED {title}: the sample of {sample_size} failed at read {sampled.reads.with_commas()}\n"
  }
}

fn against_allowance(chosen: Plan, sampled: Sampled) -> Text {
  so_far = failed_share(Tally { reads: sampled.reads, failed: sampled.failures.size })
  "{so_far}, and the sample of {chosen.sample_size.with_commas()} allows {chosen.allowance}"
}

fn follow_up_text(found: FollowUp) -> Text {
  all = Tally { reads: found.reads, failed: found.failures.size }
  var text = "  Follow-up reads, which aren't part of the odds: {failed_share(all)}\n"
  for higher in found.higher_clusters { text.add("    CLUSTER below {comparison(higher)}\n") }

  for suspect in found.suspects {
    finding = match suspect.finding {
      :cluster => "CLUSTER in"
      :no_clear_cluster => "No clear cluster in"
      :nothing_to_compare => "Nothing to compare for"
    }

    text.add("    {finding} {comparison(suspect)}\n")
  }

  if found.suspects_left_out > 0 {
    left_out = found.suspects_left_out.with_noun("more folder", "more folders")
    text.add("    Not followed up: {left_out} with a failure (see --folders)\n")
  }

  text + by_folder(found.failures, indent: "    ")
}

fn comparison(compared: Comparison) -> Text {
  counts = "{failed_share(compared.inside)} there, {failed_share(compared.outside)} elsewhere"
  "{folder_name(compared.folder)}: {counts}"
}

fn failed_share(tally: Tally) -> Text {
  "{tally.failed.with_commas()} of {tally.reads.with_commas()} failed"
}

pub fn summary(totals: Totals, stock: Inventory, terms: Terms) -> Text {
  var text = ""
  for path in stock.unlisted { text.add("UNLISTED {printable(path)}\n") }
  for folder in stock.unsearched {
    text.add("UNSEARCHED {folder_name(folder.path)}: {describe(folder.fault)}\n")
  }

  text.add("""

    Batches: {totals.accepted.with_commas()} accepted, {totals.rejected.with_commas()} rejected

    """)
  if terms.tolerance is not none {
    text.add("Failed files in accepted batches: {totals.failed_in_accepted.with_commas()}\n")
  }

  text.add("""
    Unlisted names: {stock.unlisted.size.with_commas()}
    Files read: {totals.sample_reads.with_commas()} for samples, {totals.follow_up_reads.with_commas()} for follow-up

    """)

  // Mending just the files that were named would make this seed's sample pass.
  if totals.rejected > 0 {
    text.add("After a repair, check a rejected batch with its full manifest and a new seed.\n")
  }

  text
}

fn in_order(failures: [Failure]) -> Text { failures.map(failure => "  {line(failure)}").join("") }

// Lists the failures under their folders, with a count for each folder.
fn by_folder(failures: [Failure], indent: Str = "  ") -> Text {
  var text = ""
  sorted = failures.sorted_by(failure => split_path(failure.path))
  for group in sorted.chunks_by(failure => failure.folder()) {
    text.add("{indent}{file_count(group.size)} failed in {folder_name(group[0].folder())}\n")
    for failure in group { text.add("{indent}  {line(failure)}") }
  }

  text
}

fn line(failure: Failure) -> Text { "{printable(failure.path)}: {describe(failure.fault)}\n" }

pub fn describe(fault: Fault) -> Text {
  match fault {
    :missing => "missing"
    :not_a_file => "not a regular file"
    :wrong_size(found, listed) => "size is {found.with_commas()}, not {listed.with_commas()}"
    :wrong_checksum(found, listed) => "CRC-32 is {found.hex(8)}, not {listed.hex(8)}"
    :unreadable(:other) => "can't be read: the disk or the system reported an error"
    :unreadable(reason) => "can't be read: {reason.error()}"
  }
}

fn folder_name(path: Str) -> Text {
  if path.is_empty() { "./" } else { "{printable(path)}/" }
}

fn file_count(count: Int) -> Text { count.with_noun("file", "files") }

// Names come from the supplier, and one with a line break in it could forge a line of the report.
fn printable(name: Str) -> Text { printf.replace_control_chars(name) }
