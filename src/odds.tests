fn size_for(files: Size, damage: Str, risk: Str) -> Int? {
  sample_size(files, Terms { damage: try Percent.read(damage), risk: try Percent.read(risk) })
}

// The answers were worked out apart from this program, with exact fractions.
test size_for {
  1, "1%", "5%"                    => 1
  100, "1%", "5%"                  => 95  // Exactly 5% of these samples miss the damaged file.
  100, "1%", "4.999999999%"        => 96
  101, "1%", "5%"                  => 79  // 1% of 101 files takes two.
  1_000, "1%", "5%"                => 258
  10_000, "1%", "5%"               => 294
  10_000_000, "1%", "5%"           => 299
  10_000_000, "0.1%", "1%"         => 4_602
  10_000_000, "0%", "5%"           => 9_500_000
  10_000_000, "50%", "0%"          => 5_000_001
  10_000_000, "100%", "0.0000001%" => 1
}

type FewFiles = Int where 1 <= it <= 10

// Each bit of a number stands for a file, and the damaged files are the lowest bits.
fn misses_rarely(files: FewFiles, damaged: Int, size: Int, risk: Percent) -> Bool {
  var samples = 0, misses = 0
  for sample in 0..(1 << files) {
    if u64(sample).count_ones() != size { continue }
    samples += 1
    if sample % (1 << damaged) == 0 { misses += 1 }
  }

  misses * whole <= risk.parts * samples
}

test "the size is the first that works when every sample is tried" (files: FewFiles, terms: Terms) {
  var size = 0
  for damaged in 1..=files {
    if damaged * whole < terms.damage.parts * files { continue }
    while not misses_rarely(files, damaged, size, terms.risk) { size += 1 }
  }

  expect sample_size(files, terms) == size
}
