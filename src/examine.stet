// Takes one batch from its draw to its result.
import io
import ./draw { Draw }
import ./faults { Failure, are_among }
import ./follow_up { Effort, FollowUp }
import ./inventory { Inventory }
import ./open_files { never_ran_out_of_files }
import ./verdict { Verdict }

pub data Examined { verdict: Verdict, follow_up: FollowUp? }

// Returns every file that failed: on name or size, in the sample or in the follow-up.
pub fn Examined.failures(self) -> List<Failure> {
  claim every failure: Failure {
    result.has(failure)
      == (@verdict.failed_reads().has(failure)
        or (@verdict is :failed_inventory(failures) and failures.has(failure))
        or (@follow_up is some(found) and found.failures.has(failure)))
  }

  in_verdict = match @verdict {
    :failed_inventory(failures) => failures
    :accepted(sampled) | :failed_sample(sampled) => sampled.failures
  }

  if @follow_up is some(found) { in_verdict + found.failures } else { in_verdict }
}

pub fn examine(delivery: io.Folder, draw: Draw, stock: Inventory, effort: Effort) -> Examined {
  // The verdict is reached once, before any follow-up read, and is passed on as it was.
  claim verdict.decide.calls.size == 1
  claim before follow_up.investigate(_, _, _, _, _) { verdict.decide returned _ }
  claim if succeeds {
    any verdict.decide(_, drawn, found) returned decided {
      drawn == draw and identical(found, stock) and result.verdict == decided
    }
  }

  // Only the batch's own files fail, so the list of those to send again has a row for each.
  claim if succeeds { are_among(result.failures(), draw.batch.files) }

  // A batch has no result if one of its reads found too many files open.
  claim if succeeds { never_ran_out_of_files() }

  outcome = verdict.decide(delivery, draw, stock)
  Examined {
    verdict: outcome,
    follow_up: follow_up.investigate(delivery, draw, stock, outcome, effort),
  }
}
