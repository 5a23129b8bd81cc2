// Works out how many files of a batch to sample, if none of them may fail.
//
// A sample is drawn without replacement, and one failure rejects the batch. So a damaged batch is
// accepted only if the sample misses all of its damaged files. That chance is a ratio of two whole
// numbers, and it's compared with the risk exactly.
import big { Nat }
import ./percent { Percent, whole }
import ./terms { Terms }

part proofs/odds

// The number of ways to draw `count` of `files` files, one after another.
pub spec fn draws(files: Int, count: Int) -> Int {
  claim result >= 0

  if count <= 0 { 1 } else { draws(files, count - 1) * max(files - count + 1, 0) }
}

// True if the samples that have no damaged file in them are at most `risk` of all samples.
pub spec fn is_within_risk(files: Int, damaged: Int, sample: Int, risk: Percent) -> Bool {
  draws(files - damaged, sample) * whole <= risk.parts * draws(files, sample)
}

// True if there's some damage, and its share of the batch is `rate` or more.
pub spec fn is_intolerable(files: Int, damaged: Int, rate: Percent) -> Bool {
  1 <= damaged <= files and damaged * whole >= rate.parts * files
}

// Returns the fewest damaged files that reach the rate.
pub fn intolerable_count(files: Size, rate: Percent) -> Size {
  require files >= 1
  claim is_intolerable(files, result, rate) and not is_intolerable(files, result - 1, rate)

  max(Size((i128(files) * rate.parts + whole - 1) / whole), 1)
}

// Returns the smallest sample that meets our risk with no allowance. It ignores any tolerance.
pub fn sample_size(files: Size, terms: Terms) -> Size {
  require files >= 1
  claim 1 <= result <= files

  // Whatever intolerable damage the batch has, the chance of missing it is within the risk.
  claim every count: Int {
    if is_intolerable(files, count, terms.damage) {
      is_within_risk(files, count, result, terms.risk)
    }
  } by {
    more_damage_is_safer(files, intolerable_count(files, terms.damage), result, terms)
  }

  // No smaller sample would do.
  claim every smaller in 0..result {
    not is_within_risk(files, intolerable_count(files, terms.damage), smaller, terms.risk)
  } by {
    smaller_is_riskier(files, intolerable_count(files, terms.damage), result - 1, terms.risk)
  }

  damaged = intolerable_count(files, terms.damage)
  var too_few: Size = 0, enough: Size = files - damaged + 1
  proof draws_are_positive(files - damaged, files - damaged)
  if terms.risk.parts == 0 { return enough }

  while enough - too_few > 1 {
    invariant too_few < enough <= files - damaged + 1

    // The smallest sample that's within the risk is at most `enough`,
    invariant is_within_risk(files, damaged, enough, terms.risk)

    // and lies above `too_few`.
    invariant not is_within_risk(files, damaged, too_few, terms.risk)

    // Trying a sample far above the answer would be slow, so the search at most doubles.
    sample = min(2 * too_few + 1, (too_few + enough) / 2)
    if meets_risk(files, damaged, sample, terms.risk) { enough = sample } else { too_few = sample }
  }

  enough
}

fn meets_risk(files: Size, damaged: Size, sample: Size, risk: Percent) -> Bool {
  require damaged + sample <= files
  claim result == is_within_risk(files, damaged, sample, risk) by {
    counts_can_swap(files, damaged, sample, risk)
  }

  // The chance is the same with the two counts swapped, and the smaller takes fewer factors.
  (fewer, more) = (min(damaged, sample), max(damaged, sample))
  clean = count_draws(files - more, fewer).mul(Nat.from_u64(whole))
  allowed = count_draws(files, fewer).mul(Nat.from_u64(u64(risk.parts)))
  clean.compare(allowed) <= 0
}

// Multiplies by halves, which is much faster than a factor at a time once the numbers are long.
fn count_draws(files: Size, count: Size) -> Nat {
  require count <= files
  claim result.value() == draws(files, count)

  if count == 0 { return Nat.from_u64(1) }
  if count == 1 { return Nat.from_u64(u64(files)) }
  half = count / 2
  proof draws_split(files, half, count - half)
  count_draws(files, half).mul(count_draws(files - half, count - half))
}
