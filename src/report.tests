import ./percent { Percent }

test "a rate of 0% means any damage at all" {
  terms = Terms { damage: Percent { parts: 0 }, risk: Percent { parts: 0 } }
  expect heading("s", terms)
    .contains("A batch with any of its files damaged is accepted at most 0%")
}

// The library's own words for this error are about writing.
expect describe(:unreadable(:other)) == "can't be read: the disk or the system reported an error"
