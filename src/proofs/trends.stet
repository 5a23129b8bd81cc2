// How a sample's chance of passing changes with its size, its allowance and the damage.
part of chance

pub proof fn more_allowance_passes_more(
  files: Int,
  damaged: Int,
  sample: Int,
  lower: Int,
  higher: Int,
) {
  require lower <= higher
  claim passing(files, damaged, sample, lower) <= passing(files, damaged, sample, higher)
  decreases higher - lower

  if lower < higher {
    more_allowance_passes_more(files, damaged, sample, lower, higher - 1)
  }
}

// A check on `passing` itself: if every file may fail, it counts each sample once.
pub proof fn every_sample_is_counted(files: Int, damaged: Int, sample: Int, allowance: Int) {
  require 0 <= damaged <= files, 0 <= sample <= allowance
  claim passing(files, damaged, sample, allowance) == draws(files, sample)
  decreases sample + allowance

  if sample > 0 {
    every_sample_is_counted(files, damaged, sample - 1, allowance)
    passing_after_a_draw(files, damaged, sample - 1, allowance)
  } else if allowance > 0 {
    every_sample_is_counted(files, damaged, sample, allowance - 1)
  }
}

proof fn choices_are_positive(places: Int, count: Int) {
  require 0 <= count <= places
  claim choices(places, count) > 0

  if count > 0 { choices_are_positive(places - 1, count - 1) }
}

proof fn when_exactly_can_fail(files: Int, damaged: Int, sample: Int, failed: Int) {
  require 0 <= damaged <= files
  claim (failing_exactly(files, damaged, sample, failed) > 0)
    == (0 <= failed <= sample and failed <= damaged and sample - failed <= files - damaged)

  if 0 <= failed <= sample { choices_are_positive(sample, failed) }
  if failed <= damaged { draws_are_positive(damaged, failed) }
}

// A sample can pass exactly when there are enough sound files for it.
pub proof fn when_it_can_pass(files: Int, damaged: Int, sample: Int, allowance: Int) {
  require 0 <= damaged <= files, 0 <= sample <= files
  claim (passing(files, damaged, sample, allowance) > 0)
    == (allowance >= 0 and sample - allowance <= files - damaged)

  if allowance >= 0 {
    when_it_can_pass(files, damaged, sample, allowance - 1)
    when_exactly_can_fail(files, damaged, sample, allowance)
  }
}

// One more file makes a sample no likelier to pass, unless it also allows one more to fail.
pub proof fn after_one_more_file(
  files: Int,
  damaged: Int,
  sample: Int,
  allowance: Int,
  risk: Percent,
) {
  require 0 <= damaged <= files, 0 <= sample < files
  claim if seldom_fails(files, damaged, sample + 1, allowance, risk) {
    seldom_fails(files, damaged, sample, allowance, risk)
  }

  claim if seldom_fails(files, damaged, sample, allowance, risk) {
    seldom_fails(files, damaged, sample + 1, allowance + 1, risk)
      and (allowance < damaged or seldom_fails(files, damaged, sample + 1, allowance, risk))
  }

  spec scaled = passing(files, damaged, sample, allowance) * (files - sample)
  passing_after_a_draw(files, damaged, sample, allowance + 1)
  when_exactly_can_fail(files, damaged, sample, allowance)

  // One step for each claim: with the same allowance, and with one more.
  prove passing(files, damaged, sample + 1, allowance) <= scaled
  prove passing(files, damaged, sample + 1, allowance + 1) >= scaled
  draws_are_positive(files, sample)
  same_side(
    scaled,
    draws(files, sample + 1),
    passing(files, damaged, sample, allowance),
    draws(files, sample),
    whole - risk.parts,
  )
}

pub proof fn larger_fails_more(
  files: Int,
  damaged: Int,
  sample: Int,
  larger: Int,
  allowance: Int,
  risk: Percent,
) {
  require 0 <= damaged <= files, 0 <= sample <= larger <= files
  require not seldom_fails(files, damaged, sample, allowance, risk)
  claim not seldom_fails(files, damaged, larger, allowance, risk)

  if sample < larger {
    larger_fails_more(files, damaged, sample, larger - 1, allowance, risk)
    after_one_more_file(files, damaged, larger - 1, allowance, risk)
  }
}

proof fn draws_from_one_more(files: Int, count: Int) {
  require files >= 0, count >= 0
  claim draws(files + 1, count) == draws(files, count) + count * draws(files, count - 1)
}

// The samples that hold one given sound file, and exactly `failed` damaged files.
spec fn holding_one(files: Int, damaged: Int, sample: Int, failed: Int) -> Int {
  claim result >= 0

  choices(sample, failed + 1) * (failed + 1) * draws(damaged, failed)
    * draws(files - damaged - 1, sample - failed - 1)
}

proof fn exactly_with_more_damage(files: Int, damaged: Int, sample: Int, failed: Int) {
  require 0 <= damaged < files, sample >= 0, failed >= 0
  claim failing_exactly(files, damaged + 1, sample, failed)
      + holding_one(files, damaged, sample, failed)
    == failing_exactly(files, damaged, sample, failed)
      + holding_one(files, damaged, sample, failed - 1)

  choices_one_more(sample, failed)
  draws_from_one_more(damaged, failed)
}

// Damaging one more file loses just the samples that hold it and were at their limit.
proof fn passing_with_more_damage(files: Int, damaged: Int, sample: Int, allowance: Int) {
  require 0 <= damaged < files, sample >= 0, allowance >= -1
  claim passing(files, damaged + 1, sample, allowance)
      + holding_one(files, damaged, sample, allowance)
    == passing(files, damaged, sample, allowance)

  if allowance >= 0 {
    passing_with_more_damage(files, damaged, sample, allowance - 1)
    exactly_with_more_damage(files, damaged, sample, allowance)
  }
}

pub proof fn more_damage_passes_less(
  files: Int,
  less: Int,
  more: Int,
  sample: Int,
  allowance: Int,
) {
  require 0 <= less <= more <= files, sample >= 0, allowance >= 0
  claim passing(files, more, sample, allowance) <= passing(files, less, sample, allowance)

  if less < more {
    more_damage_passes_less(files, less, more - 1, sample, allowance)
    passing_with_more_damage(files, more - 1, sample, allowance)
  }
}
