part of odds

pub proof fn draws_are_positive(files: Int, count: Int) {
  require count <= files
  claim draws(files, count) > 0
}

proof fn draws_split(files: Int, first: Int, second: Int) {
  require first >= 0, second >= 0
  claim draws(files, first + second) == draws(files, first) * draws(files - first, second)

  if second > 0 { draws_split(files, first, second - 1) }
}

proof fn more_files_more_draws(fewer: Int, more: Int, count: Int) {
  require fewer <= more
  claim draws(fewer, count) <= draws(more, count)

  if count > 0 { more_files_more_draws(fewer, more, count - 1) }
}

// If a/b and c/d are equal, they're on the same side of any risk.
proof fn equal_chances(a: Int, b: Int, c: Int, d: Int, risk: Int) {
  require b > 0, d > 0, a * d == c * b
  claim (a * whole <= risk * b) == (c * whole <= risk * d)
}

proof fn counts_can_swap(files: Int, damaged: Int, sample: Int, risk: Percent) {
  require damaged >= 0, sample >= 0, damaged + sample <= files
  claim is_within_risk(files, damaged, sample, risk) == is_within_risk(files, sample, damaged, risk)

  draws_split(files, damaged, sample)
  draws_split(files, sample, damaged)
  draws_are_positive(files, damaged)
  equal_chances(
    draws(files - damaged, sample),
    draws(files, sample),
    draws(files - sample, damaged),
    draws(files, damaged),
    risk.parts,
  )
}

proof fn more_damage_is_safer(files: Int, least: Int, sample: Int, terms: Terms) {
  require is_within_risk(files, least, sample, terms.risk)
  require 1 <= least <= files, not is_intolerable(files, least - 1, terms.damage)
  claim every count: Int {
    if is_intolerable(files, count, terms.damage) {
      is_within_risk(files, count, sample, terms.risk)
    }
  }

  prove every count: Int {
    if count >= least { draws(files - count, sample) <= draws(files - least, sample) }
  } by {
    more_files_more_draws(files - count, files - least, sample)
  }
}

proof fn smaller_is_riskier(files: Int, damaged: Int, sample: Int, risk: Percent) {
  require damaged >= 0, 0 <= sample <= files, not is_within_risk(files, damaged, sample, risk)
  claim every smaller in 0..=sample { not is_within_risk(files, damaged, smaller, risk) }

  if sample > 0 { smaller_is_riskier(files, damaged, sample - 1, risk) }
}
