part of chance

proof fn too_many_to_draw(files: Int, count: Int) {
  require 0 <= files < count
  claim draws(files, count) == 0
}

proof fn draws_one_more(files: Int, count: Int) {
  require files >= 0, count >= 0
  claim draws(files, count + 1) == draws(files, count) * (files - count)

  if count > files { too_many_to_draw(files, count) }
}

proof fn choices_one_more(places: Int, count: Int) {
  require places >= 0, count >= 0
  claim choices(places, count + 1) * (count + 1) == choices(places, count) * (places - count)

  if places > 0 {
    choices_one_more(places - 1, count)
    if count > 0 { choices_one_more(places - 1, count - 1) }
  }
}

// How the samples with exactly so many failures grow by one file, which is sound or damaged.
proof fn exactly_after_a_draw(files: Int, damaged: Int, sample: Int, failed: Int) {
  require 0 <= damaged <= files, sample >= 0, failed >= 0
  claim failing_exactly(files, damaged, sample + 1, failed)
    == failing_exactly(files, damaged, sample, failed) * (files - damaged - sample + failed)
      + failing_exactly(files, damaged, sample, failed - 1) * (damaged - failed + 1)

  prove choices(sample + 1, failed) == choices(sample, failed) + choices(sample, failed - 1)

  if failed <= sample { draws_one_more(files - damaged, sample - failed) }
  if failed > 0 { draws_one_more(damaged, failed - 1) }
}

proof fn exactly_after_a_sound_file(files: Int, damaged: Int, sample: Int, failed: Int) {
  require 0 <= damaged <= files, 0 <= failed <= sample
  claim failing_exactly(files, damaged, sample + 1, failed) * (sample - failed + 1)
    == failing_exactly(files, damaged, sample, failed)
      * ((sample + 1) * (files - damaged - sample + failed))

  if failed > 0 { choices_one_more(sample, failed - 1) }
  prove choices(sample + 1, failed) * (sample - failed + 1)
    == choices(sample, failed) * (sample + 1)
  draws_one_more(files - damaged, sample - failed)
}

proof fn exactly_after_a_damaged_file(files: Int, damaged: Int, sample: Int, failed: Int) {
  require 0 <= damaged <= files, 0 <= failed <= sample
  claim failing_exactly(files, damaged, sample + 1, failed + 1) * (failed + 1)
    == failing_exactly(files, damaged, sample, failed) * ((sample + 1) * (damaged - failed))

  choices_one_more(sample, failed)
  prove choices(sample + 1, failed + 1) * (failed + 1) == choices(sample, failed) * (sample + 1)
  draws_one_more(damaged, failed)
}

// A sample that passed still does with one more file, unless it was at its limit and that's
// damaged.
proof fn passing_after_a_draw(files: Int, damaged: Int, sample: Int, allowance: Int) {
  require 0 <= damaged <= files, sample >= 0
  claim passing(files, damaged, sample + 1, allowance)
    == passing(files, damaged, sample, allowance) * (files - sample)
      - failing_exactly(files, damaged, sample, allowance) * (damaged - allowance)

  if allowance >= 0 {
    passing_after_a_draw(files, damaged, sample, allowance - 1)
    exactly_after_a_draw(files, damaged, sample, allowance)
  }
}

// If a/b and c/d are equal, they're on the same side of any share.
proof fn same_side(a: Int, b: Int, c: Int, d: Int, parts: Int) {
  require b > 0, d > 0, same_ratio(a, b, c, d)
  claim (a * whole <= parts * b) == (c * whole <= parts * d)
  claim (a * whole >= parts * b) == (c * whole >= parts * d)
}

proof fn ratios_scale(a: Int, b: Int, c: Int, d: Int, times: Int, over: Int) {
  require same_ratio(a, b, c, d)
  claim same_ratio(a * times, b * over, c * times, d * over)
}

proof fn ratios_add(a: Int, more_a: Int, b: Int, c: Int, more_c: Int, d: Int) {
  require same_ratio(a, b, c, d), same_ratio(more_a, b, more_c, d)
  claim same_ratio(a + more_a, b, c + more_c, d) and same_ratio(a - more_a, b, c - more_c, d)
}

proof fn ratios_cancel(a: Int, b: Int, c: Int, d: Int, factor: Int) {
  require factor != 0, same_ratio(a, b, c * factor, d * factor)
  claim same_ratio(a, b, c, d)
}

proof fn shares_compare_alike(chance: Chance, parts: Int) {
  spec all = draws(chance.files, chance.sample)
  spec passed = passing(chance.files, chance.damaged, chance.sample, chance.allowance)
  spec shares = chance.shares
  claim (shares.passing.value() * whole <= parts * shares.all.value())
    == (passed * whole <= parts * all)
  claim (shares.passing.value() * whole >= parts * shares.all.value())
    == (passed * whole >= parts * all)

  draws_are_positive(chance.files, chance.sample)
  same_side(shares.passing.value(), shares.all.value(), passed, all, parts)
}

// The algebra of `Chance.next`. The shares `to` are those of `from`, times `left * kind_drawn`.
proof fn shares_after_a_draw(from: Chance, allows_more: Bool, to: Shares) {
  spec left = from.files - from.sample
  spec damaged_left = from.damaged - from.allowance
  spec allowance = from.allowance + if allows_more { 1 } else { 0 }
  spec kind_left = if allows_more { damaged_left } else { left - damaged_left }
  spec kind_drawn = if allows_more { allowance } else { from.sample - allowance + 1 }
  spec kept = from.shares.passing.value() * (left * kind_drawn)
  spec lost = from.shares.at_limit.value() * (damaged_left * kind_drawn)

  require left > 0, to.all.value() == from.shares.all.value() * (left * kind_drawn)
  require to.at_limit.value() == from.shares.at_limit.value() * ((from.sample + 1) * kind_left)
  require to.passing.value() == kept - lost + if allows_more { to.at_limit.value() } else { 0 }

  claim to.stand_for(from.files, from.damaged, from.sample + 1, allowance)

  spec all = draws(from.files, from.sample)
  spec passed = passing(from.files, from.damaged, from.sample, from.allowance)
  spec at_limit = failing_exactly(from.files, from.damaged, from.sample, from.allowance)
  spec next_at_limit = failing_exactly(from.files, from.damaged, from.sample + 1, allowance)
  spec total = from.shares.all.value()
  spec scale = left * kind_drawn
  passing_after_a_draw(from.files, from.damaged, from.sample, from.allowance)
  exactly_after_a_damaged_file(from.files, from.damaged, from.sample, from.allowance)
  exactly_after_a_sound_file(from.files, from.damaged, from.sample, from.allowance)

  ratios_scale(
    from.shares.at_limit.value(),
    total,
    at_limit,
    all,
    (from.sample + 1) * kind_left,
    scale,
  )
  ratios_cancel(to.at_limit.value(), to.all.value(), next_at_limit, all * left, kind_drawn)
  ratios_scale(from.shares.passing.value(), total, passed, all, scale, scale)
  ratios_cancel(kept, to.all.value(), passed * left, all * left, kind_drawn)
  ratios_scale(from.shares.at_limit.value(), total, at_limit, all, damaged_left * kind_drawn, scale)
  ratios_cancel(lost, to.all.value(), at_limit * damaged_left, all * left, kind_drawn)

  // The samples that still pass are those kept, less those lost, and any that a higher limit adds.
  ratios_add(kept, lost, to.all.value(), passed * left, at_limit * damaged_left, all * left)
  ratios_add(
    kept - lost,
    to.at_limit.value(),
    to.all.value(),
    passed * left - at_limit * damaged_left,
    next_at_limit,
    all * left,
  )
}
