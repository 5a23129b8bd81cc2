// The spotcheck command.
import cli
import cores
import io
import ./destination { Destination, Input, Unsaved }
import ./draw { Draw, Seed }
import ./examine
import ./follow_up { Effort }
import ./inventory { Inventory }
import ./manifest
import ./open_files { never_ran_out_of_files }
import ./percent { Percent }
import ./report
import ./resend { ResendList }
import ./sampling
import ./terms { Risk, Terms, Tolerance }
import ./totals { Totals }
import ./verdict
import ./workers

// Accepts or rejects each batch of a delivery by reading a random sample of its files.
data Options {
  damage: Percent,       // the share of damaged files that you can't tolerate, such as 1%
  risk: Risk,            // the chance that you'll take of accepting such a batch, such as 5%
  tolerate: Percent?,    // the share of damaged files that you accept, such as 0.1%
  supplier_risk: Risk?,  // the chance that you'll take of rejecting a batch with that, such as 5%
  command: Command,
}
  where tolerate is none or supplier_risk is not none, "--supplier-risk is needed with --tolerate",
    supplier_risk is none or tolerate is not none, "--tolerate is needed with --supplier-risk",
    if tolerate is some(rate) { rate.parts < damage.parts } else { true },
    "--tolerate must be below --damage"

type Command =
  | plan(manifest: cli.File)  // print each batch's sample size
  | select(manifest: cli.File, SelectOptions)  // list the files of each sample, as CSV
  | check(manifest: cli.File, delivery: cli.File, CheckOptions)  // accept or reject each batch

data SelectOptions {
  seed: Seed,  // any text, chosen after the delivery has arrived
}

data CheckOptions {
  seed: Seed,            // any text, chosen after the delivery has arrived
  follow_up: Size = 30,  // read N more files in each suspect folder, or 0 for no follow-up
  folders: Size = 10,    // follow up at most N folders of a batch
  jobs: Jobs?,           // read at most N files at once (default: one for each core)
  resend: cli.File?,     // save the files that failed as a manifest, outside the delivery
}

type Jobs = Int where it >= 1

Options is cli.Cli {
  damage as "--damage PERCENT",
  risk as "--risk PERCENT",
  tolerate as "--tolerate PERCENT",
  supplier_risk as "--supplier-risk PERCENT",
  command as "COMMAND"
}

SelectOptions is cli.Cli { seed as "--seed TEXT" }

CheckOptions is cli.Cli {
  seed as "--seed TEXT",
  follow_up as "--follow-up N",
  folders as "--folders N",
  jobs as "--jobs N",
  resend as "--resend FILE"
}

const some_rejected: u8 = 1
const could_not_run: u8 = 2
const unlisted_names: u8 = 3
const failed_files_accepted: u8 = 4

fn Options.tolerance(self) -> Tolerance? {
  Tolerance { rate: try @tolerate, risk: try @supplier_risk }
}

fn CheckOptions.effort(self) -> Effort {
  Effort { reads_per_folder: @follow_up, most_folders: @folders }
}

fn load_draws(manifest_path: Path, seed: Seed, terms: Terms) -> List<Draw> {
  // Every batch of the manifest is drawn, with this seed and these terms.
  claim if succeeds {
    any manifest.load(_) returned batches {
      result.size == batches.size
        and every at, batch in batches { result[at] == Draw(batch, seed, terms) }
    }
  }

  var draws = List<Draw>()
  for batch in take manifest.load(manifest_path) { draws.push(Draw(batch, seed, terms)) }
  draws
}

spec fn was_any_rejected() -> Bool {
  any examine.examine(_, _, _, _) returned examined { examined.verdict is not :accepted(_) }
}

spec fn was_any_accepted_with_failures() -> Bool {
  any examine.examine(_, _, _, _) returned examined {
    examined.verdict is :accepted(sampled)
      and sampled.failures.size + (examined.follow_up?.failures.size else 0) > 0
  }
}

data Judged { totals: Totals, list: ResendList? }

// Prints each batch as soon as it and those before it are decided, since a run can take hours.
// If there's a list, it gets each batch's failed files.
fn judge_all(
  delivery: io.Folder,
  draws: [Draw],
  stock: Inventory,
  effort: Effort,
  terms: Terms,
  take list: ResendList?,
) -> Judged {
  claim if succeeds { examine.examine.calls.size == draws.size }
  claim if succeeds { identical(result.list?.destination, (old list)?.destination) }
  claim if succeeds { (result.totals.rejected > 0) == was_any_rejected() }
  claim if succeeds {
    (result.totals.failed_in_accepted > 0) == was_any_accepted_with_failures()
  }

  cores.fold(
    List.filled_by(draws.size, index => index),
    :in_order,
    Judged { totals: Totals {}, list },
    index => (index, examine.examine(delivery, draws[index], stock, effort)),
    (edit so_far, take finished) => {
      (index, examined) = finished
      io.write_stdout(report.batch(draws[index], examined, terms))
      so_far.totals.add(examined)
      so_far.list?.add(draws[index].batch, examined)
    },
  )
}

fn check(manifest_path: Path, delivery_path: Path, terms: Terms, options: CheckOptions) -> u8 {
  // No batch is judged until every one of its files has been looked for.
  claim before verdict.decide(_, draw, stock) {
    every file in draw.batch.files { stock.accounts_for(file) }
  }

  // Only the batches that were drawn are judged, and the heading gives that draw's seed and terms.
  claim before verdict.decide(_, draw, _) {
    any load_draws(_, _, _) returned drawn { drawn.has(draw) }
  }

  claim before report.heading(seed, stated) { load_draws(_, seed, stated) returned _ }

  // The exit code is 1 exactly when a batch was rejected.
  claim if succeeds { (result == 1) == was_any_rejected() }

  // Otherwise it's 4 exactly when a file that was read has failed.
  claim if succeeds and result != 1 { (result == 4) == was_any_accepted_with_failures() }

  // It reaches as many verdicts as there are batches.
  claim if succeeds {
    any load_draws(_, _, _) returned drawn { examine.examine.calls.size == drawn.size }
  }

  // It never finishes once it has been told that too many files are open.
  claim if succeeds { never_ran_out_of_files() }

  // The list is saved last, and a check that saves it finishes. One that finishes has saved it.
  claim before Destination.save(_, _) { report.summary returned _ and io.write_stdout never failed }
  claim after Destination.save(_, _) returned _ { io.write_stdout never called }
  claim if Destination.save returned _ { succeeds }
  claim if succeeds and options.resend is not none { Destination.save returned _ }

  // None of the report is printed until the save has been rehearsed.
  claim before io.write_stdout(_) { options.resend is none or Destination.rehearse returned _ }

  // It's saved only to the file that the rehearsal allowed.
  claim before Destination.save(saved, _) {
    any Destination.rehearse(allowed) returned _ { identical(allowed, saved) }
  }

  // The list is kept out of the very manifest and delivery that are being checked.
  claim before Destination.rehearse(place) {
    identical(place.manifest.path, manifest_path)
      and identical(place.delivery.path, delivery_path)
      and io.stat(manifest_path) returned place.manifest.stat
  }

  if options.jobs is some(jobs) { cores.at_most(jobs) }
  delivery = io.Folder.open_to_read(delivery_path)
  manifest_stat = io.stat(manifest_path)
  list = options.resend.map(
    file => ResendList(
      file.path(),
      manifest: Input { path: manifest_path, stat: manifest_stat },
      delivery: Input { path: delivery_path, stat: delivery.stat() },
    )
  )

  draws = load_draws(manifest_path, options.seed, terms)
  workers.start(delivery_path, draws)
  list?.rehearse()

  io.write_stdout(report.heading(options.seed, terms))
  stock = Inventory.of(delivery, draws, manifest_stat)
  judged = judge_all(delivery, draws, stock, options.effort(), terms, list)
  io.write_stdout(report.summary(judged.totals, stock, terms))
  judged.list?.save()
  exit_code(judged.totals, stock)
}

fn exit_code(totals: Totals, stock: Inventory) -> u8 {
  if totals.rejected > 0 { return some_rejected }
  if totals.failed_in_accepted > 0 { return failed_files_accepted }
  if stock.unlisted.is_empty() { 0 } else { unlisted_names }
}

fn run(options: Options) -> u8 {
  // The seed and the terms are those on the command line.
  claim before load_draws(_, seed, terms) {
    terms.damage == options.damage and terms.risk == options.risk and match options.command {
      :plan(_) => false
      :select(_, chosen) => seed == chosen.seed
      :check(_, _, chosen) => seed == chosen.seed
    }
  }

  claim before load_draws(_, _, terms) {
    terms.tolerance?.rate == options.tolerate and terms.tolerance?.risk == options.supplier_risk
  }

  // Only a check with --resend writes a file.
  claim before io.save_with(_, _, _) {
    options.command is :check(_, _, chosen) and chosen.resend is not none
  }

  terms = Terms { damage: options.damage, risk: options.risk, tolerance: options.tolerance() }
  match options.command {
    :plan(listing) => io.write_stdout(report.plan(manifest.load(listing.path()), terms))
    :select(listing, chosen) => {
      draws = load_draws(listing.path(), chosen.seed, terms)
      io.write_stdout(report.selection(draws, Terminal.is_terminal(:output)))
    }
    :check(listing, delivery, chosen) =>
      return check(listing.path(), delivery.path(), terms, chosen)
  }

  0
}

fn report_too_many_open(problem: LogLine) -> u8 {
  io.report(
    could_not_run,
    "spotcheck: {problem}: try a lower --jobs, or a higher limit (ulimit -n)",
  )
}

fn main() -> u8 {
  claim never uses files except [files.read, Destination.rehearse, Destination.save]

  options = cli.read<Options>("spotcheck") catch e { return cli.report(e) }
  run(options) catch e {
    match e {
      manifest.Invalid(problem) => io.report(could_not_run, "spotcheck: bad manifest: {problem}")
      sampling.TooClose(problem) => io.report(could_not_run, "spotcheck: {problem}")
      Unsaved(problem) if problem is :refused(io.Error { reason: :too_many, .. }) =>
        report_too_many_open("can't save the list: {problem}")
      Unsaved(problem) => io.report(could_not_run, "spotcheck: can't save the list: {problem}")
      // This names no file, since the one that happened to be refused isn't at fault.
      io.Error(problem) if problem.reason is :too_many and options.command is :check(_, _, _) =>
        report_too_many_open("too many files are open")
      io.Error(problem) => io.report(could_not_run, "spotcheck: {problem}")
    }
  }
}
