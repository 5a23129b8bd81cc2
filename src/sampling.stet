// Chooses how many files of a batch to sample, and how many of those may fail.
import ./chance { Chance, seldom_fails, seldom_passes }
import ./manifest { Batch }
import ./odds { intolerable_count, is_intolerable }
import ./percent { Percent, whole }
import ./terms { Terms, Tolerance }

part proofs/sampling

const most_allowed = 50

// How many files to sample, and how many of them may fail.
pub data Plan { sample_size: Size, allowance: Size }

pub type TooClose { batch: Text }

pub TooClose is Shown {
  fn text(self) -> LogLine {
    "the rates are too close: batch {@batch} would need an allowance over {most_allowed}"
  }
}

// True if the damage's share of the batch is `rate` or less.
spec fn is_tolerable(files: Int, damaged: Int, rate: Percent) -> Bool {
  0 <= damaged <= files and damaged * whole <= rate.parts * files
}

// True if, whatever damage the batch has, neither side takes more than its risk.
spec fn meets_both_risks(
  files: Int,
  sample: Int,
  allowance: Int,
  terms: Terms,
  tolerance: Tolerance,
) -> Bool {
  (every damaged: Int {
    if is_intolerable(files, damaged, terms.damage) {
      seldom_passes(files, damaged, sample, allowance, terms.risk)
    }
  })
    and every damaged: Int {
      if is_tolerable(files, damaged, tolerance.rate) {
        seldom_fails(files, damaged, sample, allowance, tolerance.risk)
      }
    }
}

// True if no sample of fewer than `sample` files meets both risks, with any allowance.
spec fn none_is_smaller(files: Int, sample: Int, terms: Terms, tolerance: Tolerance) -> Bool {
  every smaller: Int, allowance: Int {
    if 0 <= smaller < sample {
      not meets_both_risks(files, smaller, allowance, terms, tolerance)
    }
  }
}

pub spec fn is_best_plan(
  files: Int,
  sample: Int,
  allowance: Int,
  terms: Terms,
  tolerance: Tolerance,
) -> Bool {
  meets_both_risks(files, sample, allowance, terms, tolerance)
    and none_is_smaller(files, sample, terms, tolerance)
}

// True if no sample meets both risks with an allowance of 50 or less.
spec fn are_too_close(files: Int, terms: Terms, tolerance: Tolerance) -> Bool {
  every sample: Int, allowance: Int {
    if 0 <= sample <= files and allowance <= 50 {
      not meets_both_risks(files, sample, allowance, terms, tolerance)
    }
  }
}

pub fn plan_for(batch: Batch, terms: Terms) -> Plan {
  claim if succeeds { result.allowance < result.sample_size <= batch.files.size }
  claim match terms.tolerance {
    none => succeeds
      and result.sample_size == odds.sample_size(batch.files.size, terms)
      and result.allowance == 0
    some(tolerance) => if succeeds {
      result.allowance <= 50
        and is_best_plan(batch.files.size, result.sample_size, result.allowance, terms, tolerance)
    } else {
      are_too_close(batch.files.size, terms, tolerance)
    }
  }

  files = batch.files.size
  match terms.tolerance {
    none => Plan { sample_size: odds.sample_size(files, terms), allowance: 0 }
    some(tolerance) => tolerant_plan(files, terms, tolerance)
      else fail TooClose { batch: batch.name }
  }
}

// Returns the most damaged files that stay within the rate.
fn tolerated_count(files: Size, rate: Percent) -> Size {
  claim is_tolerable(files, result, rate) and not is_tolerable(files, result + 1, rate)

  Size(i128(files) * rate.parts / whole)
}

// Returns the smallest sample that meets both risks, or none if it would have to allow too many.
//
// A size that works can be followed by one that's too risky for the supplier, or for us if it
// allows one more. So a search by halves could miss the smallest, and each size is tried in turn.
fn tolerant_plan(files: Size, terms: Terms, tolerance: Tolerance) -> Plan? {
  require files >= 1, tolerance.rate.parts < terms.damage.parts
  claim match result {
    some(plan) => plan.allowance < plan.sample_size <= files
      and plan.allowance <= 50
      and is_best_plan(files, plan.sample_size, plan.allowance, terms, tolerance)
    none => are_too_close(files, terms, tolerance)
  }

  var good = Chance(files, tolerated_count(files, tolerance.rate))
  var bad = Chance(files, intolerable_count(files, terms.damage))
  proof search_starts(files, good.damaged, bad.damaged, terms, tolerance)
  loop {
    invariant good.files == files and good.damaged == tolerated_count(files, tolerance.rate)
    invariant bad.files == files and bad.damaged == intolerable_count(files, terms.damage)
    invariant terms.risk.parts == 0
      or (bad.sample == good.sample and bad.allowance == good.allowance)

    // The allowance is the least that's fair to the supplier,
    invariant is_fair(files, good.damaged, good.sample, good.allowance, tolerance)

    // but it's too risky for us,
    invariant not seldom_passes(files, bad.damaged, good.sample, good.allowance, terms.risk)

    // and no smaller sample would do.
    invariant none_is_smaller(files, good.sample, terms, tolerance)

    // It takes at most a step for each file.
    decreases files - good.sample

    proof search_goes_on(
      files, good.damaged, bad.damaged, good.sample, good.allowance, terms, tolerance,
    )

    // Each size gets the least allowance that meets the supplier's risk, which is the same as for
    // one file fewer, or else one more.
    same_allowance = good.next(allows_more: false)
    allows_more = not same_allowance.fails_at_most(tolerance.risk)
    good = if allows_more { good.next(allows_more) } else { same_allowance }
    proof search_may_end(
      files, good.damaged, bad.damaged, good.sample, good.allowance, terms, tolerance,
    )
    if good.allowance > most_allowed { return none }

    // A risk of 0% takes a sample that a bad batch can't pass. The chances on the way there can be
    // so small that working them out would take hours.
    plan = Plan { sample_size: good.sample, allowance: good.allowance }
    if terms.risk.parts == 0 {
      if plan.sample_size - plan.allowance > files - bad.damaged { return plan }
    } else {
      bad = bad.next(allows_more)
      if bad.passes_at_most(terms.risk) { return plan }
    }
  }
}
