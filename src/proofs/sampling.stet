part of sampling

// True if this is the least allowance that meets the supplier's risk with `good` damaged files.
spec fn is_fair(files: Int, good: Int, sample: Int, allowance: Int, tolerance: Tolerance) -> Bool {
  0 <= allowance <= good
    and allowance <= sample <= files
    and seldom_fails(files, good, sample, allowance, tolerance.risk)
    and not seldom_fails(files, good, sample, allowance - 1, tolerance.risk)
}

// True if `good` is the most damage that's tolerated, and `bad` is the least that's intolerable.
spec fn are_limits(files: Int, good: Int, bad: Int, terms: Terms, tolerance: Tolerance) -> Bool {
  good < bad
    and is_tolerable(files, good, tolerance.rate)
    and not is_tolerable(files, good + 1, tolerance.rate)
    and is_intolerable(files, bad, terms.damage)
    and not is_intolerable(files, bad - 1, terms.damage)
}

proof fn search_starts(files: Int, good: Int, bad: Int, terms: Terms, tolerance: Tolerance) {
  require tolerance.rate.parts < terms.damage.parts
  require is_tolerable(files, good, tolerance.rate), is_intolerable(files, bad, terms.damage)
  claim good < bad and is_fair(files, good, 0, 0, tolerance)
  claim not seldom_passes(files, bad, 0, 0, terms.risk)
}

// A lower allowance is unfair to the supplier, in this sample and in any larger one.
proof fn lower_is_unfair(
  files: Int,
  good: Int,
  sample: Int,
  allowance: Int,
  terms: Terms,
  tolerance: Tolerance,
) {
  require is_tolerable(files, good, tolerance.rate),
    is_fair(files, good, sample, allowance, tolerance)
  claim every larger: Int, lower: Int {
    if sample <= larger <= files and lower < allowance {
      not meets_both_risks(files, larger, lower, terms, tolerance)
    }
  } by {
    chance.larger_fails_more(files, good, sample, larger, allowance - 1, tolerance.risk)
    chance.more_allowance_passes_more(files, good, larger, lower, allowance - 1)
  }
}

// If the fair allowance is too risky for us, none works at this size, and there's a next size.
proof fn search_goes_on(
  files: Int,
  good: Int,
  bad: Int,
  sample: Int,
  allowance: Int,
  terms: Terms,
  tolerance: Tolerance,
) {
  require are_limits(files, good, bad, terms, tolerance)
  require is_fair(files, good, sample, allowance, tolerance)
  require not seldom_passes(files, bad, sample, allowance, terms.risk)
  require none_is_smaller(files, sample, terms, tolerance)
  claim sample < files and none_is_smaller(files, sample + 1, terms, tolerance)
  claim if seldom_fails(files, good, sample + 1, allowance, tolerance.risk) {
    is_fair(files, good, sample + 1, allowance, tolerance)
  } else {
    is_fair(files, good, sample + 1, allowance + 1, tolerance)
  }

  chance.when_it_can_pass(files, bad, sample, allowance)
  chance.after_one_more_file(files, good, sample, allowance, tolerance.risk)
  chance.after_one_more_file(files, good, sample, allowance - 1, tolerance.risk)
  lower_is_unfair(files, good, sample, allowance, terms, tolerance)
  prove every higher: Int {
    if higher >= allowance {
      not meets_both_risks(files, sample, higher, terms, tolerance)
    }
  } by {
    chance.more_allowance_passes_more(files, bad, sample, allowance, higher)
  }
}

// What it means if the fair allowance is too high, or meets our risk.
proof fn search_may_end(
  files: Int,
  good: Int,
  bad: Int,
  sample: Int,
  allowance: Int,
  terms: Terms,
  tolerance: Tolerance,
) {
  require are_limits(files, good, bad, terms, tolerance)
  require is_fair(files, good, sample, allowance, tolerance)
  require none_is_smaller(files, sample, terms, tolerance)
  claim if allowance > 50 { are_too_close(files, terms, tolerance) }
  claim if terms.risk.parts == 0 {
    seldom_passes(files, bad, sample, allowance, terms.risk) == (sample - allowance > files - bad)
  }

  claim if seldom_passes(files, bad, sample, allowance, terms.risk) {
    allowance < sample and meets_both_risks(files, sample, allowance, terms, tolerance)
  }

  lower_is_unfair(files, good, sample, allowance, terms, tolerance)
  chance.when_it_can_pass(files, bad, sample, allowance)
  if allowance >= sample {
    chance.every_sample_is_counted(files, bad, sample, allowance)
  }

  prove every damaged: Int {
    if is_intolerable(files, damaged, terms.damage) {
      chance.passing(files, damaged, sample, allowance)
        <= chance.passing(files, bad, sample, allowance)
    }
  } by {
    chance.more_damage_passes_less(files, bad, damaged, sample, allowance)
  }

  prove every damaged: Int {
    if is_tolerable(files, damaged, tolerance.rate) {
      chance.passing(files, damaged, sample, allowance)
        >= chance.passing(files, good, sample, allowance)
    }
  } by {
    chance.more_damage_passes_less(files, damaged, good, sample, allowance)
  }
}
