type Few = Int where 0 <= it <= 5

// Each bit of a number stands for a file, and the damaged files are the lowest bits.
fn count_samples(chance: Chance, most_failed: Int) -> Int {
  var count = 0
  for sample in 0..(1 << chance.files) {
    failed = u64(sample % (1 << chance.damaged)).count_ones()
    if u64(sample).count_ones() == chance.sample and failed <= most_failed { count += 1 }
  }

  count
}

test "the chance is what trying every sample gives" (sound: Few, damaged: Few, steps: [Bool; 10]) {
  var chance = Chance(sound + damaged, damaged)
  for allows_more in steps[..sound + damaged] {
    chance = chance.next(allows_more)
    expect chance.shares.passing.mul_int(count_samples(chance, most_failed: damaged))
      == chance.shares.all.mul_int(count_samples(chance, most_failed: chance.allowance))
  }
}

fn after_draws(files: Size, damaged: Size, sample: Size) -> Chance {
  var chance = Chance(files, damaged)
  for _ in 0..sample { chance = chance.next(allows_more: false) }
  chance
}

test "a chance that equals its risk meets it" {
  chance = after_draws(files: 100, damaged: 1, sample: 95)
  expect chance.passes_at_most(Percent { parts: whole / 20 })
  expect not chance.passes_at_most(Percent { parts: whole / 20 - 1 })
  expect chance.fails_at_most(Percent { parts: whole / 20 * 19 })
  expect not chance.fails_at_most(Percent { parts: whole / 20 * 19 - 1 })
}

test "the numbers stay short as the sample grows" {
  expect after_draws(files: 10_000, damaged: 3, sample: 9_000).shares.all.magnitude.bit_length()
    < 40
}
