// Chooses how many files of a batch to sample, and how many of those may fail.
import ./chance { Chance }
import ./manifest { Batch }
import ./odds { Terms, Tolerance, intolerable_count }
import ./percent { Percent, whole }

const most_allowed = 50

pub data Plan { sample_size: Size, allowance: Size }

pub type TooClose { batch: Text }

pub TooClose is Shown {
  fn text(self) -> LogLine {
    "the rates are too close: batch {@batch} would need an allowance over {most_allowed}"
  }
}

pub fn plan_for(batch: Batch, terms: Terms) -> Plan {
  files = batch.files.size
  match terms.tolerance {
    none => Plan { sample_size: odds.sample_size(files, terms), allowance: 0 }
    some(tolerance) => tolerant_plan(files, terms, tolerance)
      else fail TooClose { batch: batch.name }
  }
}

// Returns the most damaged files that stay within the rate.
fn tolerated_count(files: Size, rate: Percent) -> Size { Size(i128(files) * rate.parts / whole) }

// Returns the smallest sample that meets both risks, or none if it would have to allow too many.
//
// A larger sample is safer for us and riskier for the supplier, and so is a lower allowance. So
// the samples that work aren't one range that could be halved, and each size is tried in turn.
fn tolerant_plan(files: Size, terms: Terms, tolerance: Tolerance) -> Plan? {
  require files >= 1, tolerance.rate.parts < terms.damage.parts

  var good = Chance(files, tolerated_count(files, tolerance.rate))
  var bad = Chance(files, intolerable_count(files, terms.damage))
  loop {
    // Each size gets the least allowance that meets the supplier's risk, which is the same as for
    // one file fewer, or else one more.
    same_allowance = good.next(allows_more: false)
    allows_more = not same_allowance.fails_at_most(tolerance.risk)
    good = if allows_more { good.next(allows_more) } else { same_allowance }
    if good.allowance > most_allowed { return none }

    // A risk of 0% takes a sample that a bad batch can't pass. The chances on the way there can be
    // so small that working them out would take hours.
    plan = Plan { sample_size: good.sample, allowance: good.allowance }
    if terms.risk.parts == 0 {
      if plan.sample_size - plan.allowance > files - bad.damaged { return plan }
    } else {
      bad = bad.next(allows_more)
      if bad.passes_at_most(terms.risk) { return plan }
    }
  }
}
