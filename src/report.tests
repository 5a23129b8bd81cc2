import ./percent { Percent }

test "a rate of 0% means any damage at all" {
  terms = Terms { damage: Percent { parts: 0 }, risk: Percent { parts: 0 } }
  expect heading("s", terms)
    .contains("A batch with any of its files damaged is accepted at most 0%")
}

// The library's own words for this error are about writing.
expect describe(:unreadable(:other)) == "can't be read: the disk or the system reported an error"

test "the smallest rate isn't called any damage" {
  terms = Terms { damage: Percent { parts: 1 }, risk: Percent { parts: 0 } }
  expect heading("s", terms).contains("A batch with 0.000000001% or more of its files")
}

// A checksum is shown as the manifest has it, so that it can be searched for.
expect describe(:wrong_checksum(0xa, 0xb)) == "CRC-32 is 0000000a, not 0000000b"
