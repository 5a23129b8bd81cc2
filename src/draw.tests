import ./percent { Percent }

fn numbered(count: Size) -> List<File> {
  List.filled_by(count, number => File { path: "{number}.tif", size: 0, checksum: 0 })
}

fn drawn(take files: List<File>, seed: Seed) -> List<Text> {
  no_risk = Terms { damage: Percent { parts: 0 }, risk: Percent { parts: 0 } }
  Draw(Batch { name: "b", files }, seed, no_risk).sample().map(file => "{file.path}")
}

// This order was worked out with sha256sum.
test "a seed's order never changes" {
  expect drawn(numbered(6), "2027").join(" ") == "1.tif 5.tif 2.tif 0.tif 3.tif 4.tif"
}

test "the order of the manifest's rows doesn't matter" (seed: Seed) {
  expect drawn(numbered(30).reversed(), seed) == drawn(numbered(30), seed)
}

test "every pair of files is as likely a sample as any other" {
  var counts = Map<Text, Int>()
  for seed in 0..2000 {
    counts.increment(drawn(numbered(5), "{seed}")[..2].sorted().join(" "))
  }

  // Each of the 10 pairs is expected 200 times, with a standard deviation of 13.
  expect counts.size == 10 and counts.values().all(count => 160 <= count <= 240)
}
