// The spotcheck command.
import cli
import io
import ./draw { Draw, Seed }
import ./manifest
import ./odds { Risk, Terms }
import ./percent { Percent }
import ./report

// Accepts or rejects each batch of a delivery by reading a random sample of its files.
data Options {
  damage: Percent,  // the share of damaged files that you can't tolerate, such as 1%
  risk: Risk,       // the chance that you'll take of accepting such a batch, such as 5%
  command: Command,
}

type Command =
  | plan(manifest: cli.File)                   // print each batch's sample size
  | select(manifest: cli.File, SelectOptions)  // list the files of each sample, as CSV

data SelectOptions {
  seed: Seed,  // any text, chosen after the delivery has arrived
}

Options is cli.Cli {
  damage as "--damage PERCENT", risk as "--risk PERCENT", command as "COMMAND"
}

SelectOptions is cli.Cli { seed as "--seed TEXT" }

const could_not_run: u8 = 2

fn load_draws(manifest_path: Path, seed: Seed, terms: Terms) -> List<Draw> {
  var draws = List<Draw>()
  for batch in take manifest.load(manifest_path) { draws.push(Draw(batch, seed, terms)) }
  draws
}

fn run(options: Options) -> u8 {
  terms = Terms { damage: options.damage, risk: options.risk }
  match options.command {
    :plan(listing) => io.write_stdout(report.plan(manifest.load(listing.path()), terms))
    :select(listing, chosen) => {
      io.write_stdout(report.selection(load_draws(listing.path(), chosen.seed, terms)))
    }
  }

  0
}

fn main() -> u8 {
  options = cli.read<Options>("spotcheck") catch e { return cli.report(e) }
  run(options) catch e {
    match e {
      manifest.Invalid(problem) => io.report(could_not_run, "spotcheck: bad manifest: {problem}")
      io.Error(problem) => io.report(could_not_run, "spotcheck: {problem}")
    }
  }
}
