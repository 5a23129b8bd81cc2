// The spotcheck command.
import cli
import io
import ./manifest
import ./odds { Risk, Terms }
import ./percent { Percent }
import ./report

// Accepts or rejects each batch of a delivery by reading a random sample of its files.
type Command =
  | plan(manifest: cli.File, PlanOptions)  // print each batch's sample size

data PlanOptions {
  damage: Percent,  // the share of damaged files that you can't tolerate, such as 1%
  risk: Risk,       // the chance that you'll take of accepting such a batch, such as 5%
}

Command is cli.Cli
PlanOptions is cli.Cli { damage as "--damage PERCENT", risk as "--risk PERCENT" }

const could_not_run: u8 = 2

fn plan(manifest_path: Path, options: PlanOptions) -> u8 {
  terms = Terms { damage: options.damage, risk: options.risk }
  io.write_stdout(report.plan(manifest.load(manifest_path), terms))
  0
}

fn main() -> u8 {
  command = cli.read<Command>("spotcheck") catch e { return cli.report(e) }
  match command {
    :plan(manifest_file, options) => plan(manifest_file.path(), options)
  } catch e {
    match e {
      manifest.Invalid(problem) => io.report(could_not_run, "spotcheck: bad manifest: {problem}")
      io.Error(problem) => io.report(could_not_run, "spotcheck: {problem}")
    }
  }
}
