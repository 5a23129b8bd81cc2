fn tally(failed: Size, reads: Size) -> Tally { Tally { reads, failed } }

test judge {
  tally(30, 30), tally(0, 300), 1000       => :cluster
  tally(30, 30), tally(150, 300), 1000     => :cluster
  tally(30, 30), tally(300, 300), 2        => :no_clear_cluster  // Everything is damaged.
  tally(0, 30), tally(200, 300), 2         => :no_clear_cluster  // It's better than the rest.
  tally(2, 30), tally(0, 300), 5           => :cluster
  tally(2, 30), tally(0, 300), 1000        => :no_clear_cluster  // Some folder would be so unlucky.
  tally(1, 1), tally(0, 999), 49           => :cluster  // The chance is 0.1%, or 4.9% for all.
  tally(1, 1), tally(0, 999), 51           => :no_clear_cluster
  tally(9000, 9000), tally(0, 90_000), 100 => :cluster
  tally(5, 5), tally(0, 0), 1              => :nothing_to_compare
  tally(0, 0), tally(5, 5), 2              => :nothing_to_compare
}

// Each bit of a number stands for a read, and the folder's reads are the lowest bits.
test "the chance is the share of all arrangements that are as lopsided" (
  inside: [Bool; 4],
  outside: [Bool; 6],
) {
  failed_inside = inside.count(has_failed => has_failed)
  failed_outside = outside.count(has_failed => has_failed)
  var arrangements = 0, as_lopsided = 0
  for failures in 0..1024 {
    if u64(failures).count_ones() != failed_inside + failed_outside { continue }
    arrangements += 1
    if u64(failures % 16).count_ones() >= failed_inside { as_lopsided += 1 }
  }

  chance = chance_by_luck(tally(failed_inside, 4), tally(failed_outside, 6))
  expect (chance - F64(as_lopsided) / F64(arrangements)).abs() < 1e-12
}

// These were worked out apart from this program, with exact fractions.
test "the chance is right at the sizes of real batches" {
  (inside, outside, exact) = each(
    (tally(8, 38), tally(0, 269), 2.739616973e-8),
    (tally(5, 45), tally(9, 284), 2.966633212e-2),
    (tally(30, 60), tally(1_200, 4_602), 7.116277550e-5),
    (tally(12, 500), tally(30_000, 5_000_000), 6.632200651e-5),
  )

  expect (chance_by_luck(inside, outside) / exact - 1.0).abs() < 1e-6
}
