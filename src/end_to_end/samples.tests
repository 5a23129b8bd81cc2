// The sample and its verdict, when no failure is allowed.
import file_details
import sim
import system
import server/scenarios { CommandResult, main_host, run_command, wait, write_file }
import ./helpers {
  damage, deliver, deliver_three_batches, pages, repair, run_check, selected, with_tool,
}

test "a sound delivery is accepted" with scenarios {
  with_tool(() => {
    deliver(pages("a", 2, 10) + pages("b", 1, 1))
    expect run_check(each("", "--jobs 1")) == CommandResult {
      stdout: """
        Seed: 1
        A batch with 50% or more of its files damaged is accepted at most 2% of the time.

        ACCEPTED a (20 files): the sample of 5 passed
        ACCEPTED b (1 file): the sample of 1 passed

        Batches: 2 accepted, 0 rejected
        Unlisted names: 0
        Files read: 6 for samples, 0 for follow-up

        """,
    }
  })
}

test "the risk is for each batch, and isn't shared among them" with scenarios {
  with_tool(() => {
    deliver(pages("courier", 2, 3) + pages("gazette", 2, 3))
    command = "check m.csv d --damage 30% --risk 10% --seed 2027 --jobs 1"
    expect run_command(command) == CommandResult {
      stdout: """
        Seed: 2027
        A batch with 30% or more of its files damaged is accepted at most 10% of the time.

        ACCEPTED courier (6 files): the sample of 4 passed
        ACCEPTED gazette (6 files): the sample of 4 passed

        Batches: 2 accepted, 0 rejected
        Unlisted names: 0
        Files read: 8 for samples, 0 for follow-up

        """,
    }
  })
}

test "a damaged file rejects its batch exactly when it was selected" with scenarios {
  with_tool(() => {
    paths = pages("a", 2, 10)
    deliver(paths + pages("b", 1, 1))
    path = paths[each(0..20)]
    damage(path)
    checked = run_check()
    expect checked.stdout.contains("ACCEPTED b")
    if selected().find(path) is some(position) {
      expect checked.exit_code == 1
      expect checked.stdout.contains(
        "sample of 5 failed at read {position + 1}\n  {path}: CRC-32 is"
      )
      expect checked.stdout.contains("Files read: {position + 2} for samples")
    } else {
      expect checked.exit_code == 0
    }
  })
}

test "one failure rejects a batch" with scenarios {
  with_tool(() => {
    deliver(pages("courier", 2, 3) + pages("gazette", 2, 3))
    damage("gazette/reel2/1.tif")
    command = "check m.csv d --damage 0% --risk 0% --seed 2027 --follow-up 0"
    expect run_command(command) == CommandResult {
      exit_code: 1,
      stdout: """
        Seed: 2027
        A batch with any of its files damaged is accepted at most 0% of the time.

        ACCEPTED courier (6 files): the sample of 6 passed
        REJECTED gazette (6 files): the sample of 6 failed at read 4
          gazette/reel2/1.tif: CRC-32 is d969cb0a, not 27bf3570

        Batches: 1 accepted, 1 rejected
        Unlisted names: 0
        Files read: 10 for samples, 0 for follow-up
        After a repair, check a rejected batch with its full manifest and a new seed.

        """,
    }
  })
}

test "a sampled file that can't be read is a failure, and isn't replaced" with scenarios {
  with_tool(() => {
    deliver(pages("a", 2, 10))
    path = selected()[2]
    main_host().run_function(() => file_details.chmod(system.any_path("d/{path}"), 0))
    checked = run_check()
    expect checked.exit_code == 1
    expect checked.stdout.contains("failed at read 3\n  {path}: can't be read: access is denied\n")
  })
}

// Checks a delivery of the one file a/1 again and again, and rewrites that file one file operation
// later each time. Returns what went wrong with it, or "accepted", leaving out repeats in a row.
fn outcomes_of_rewriting(contents: Str) -> List<Text> {
  var outcomes = List<Text>()
  for operation in 1..100 {
    repair("a/1")
    (checked, rewritten) = sim.pause_at_file_operation(
      operation,
      1m,
      () => run_check(),
      _ => {
        wait(1s)
        write_file("d/a/1", contents)
      },
    )

    (_, fault) = checked.stdout.cut_text("a/1: ")
    expect checked.exit_code == if fault is none { 0 } else { 1 }
    outcomes.push((fault else "accepted").cut('\n').0)
    if rewritten is none { break }
  }

  outcomes.dedup()
  outcomes
}

test "a file that changes while it's read is a failure" with scenarios {
  with_tool(() => {
    deliver(["a/1"])
    changed = "can't be read: it has changed since it was read"

    // These bytes are the same as the old ones, so only the change itself can fail the file.
    expect outcomes_of_rewriting("page a/1") == ["accepted", changed, "accepted"]
    expect outcomes_of_rewriting("page a/1 and more") == ["size is 17, not 8", changed, "accepted"]
    expect outcomes_of_rewriting("a") == ["size is 1, not 8", changed, "accepted"]
  })
}

test "batches that are read side by side give the same report as one at a time" with scenarios {
  with_tool(() => {
    deliver_three_batches()
    in_turn = run_check("--jobs 1")
    expect in_turn.exit_code == 1 and in_turn.stdout.ends_with("""
      Batches: 1 accepted, 2 rejected
      Unlisted names: 0
      Files read: 3 for samples, 2 for follow-up
      After a repair, check a rejected batch with its full manifest and a new seed.

      """)
    simulate(only: [], () => { expect run_check() == in_turn })
  })
}

test "whichever file operation fails, no bad batch is accepted" with scenarios {
  with_tool(() => {
    deliver_three_batches()
    passed_first = each(0..=120)
    main_host().edit_disk(disk => { disk.failing_calls = [passed_first] })
    checked = run_check()
    if checked.stdout.contains("Batches:") {
      expect checked.exit_code == 1
      expect checked.stdout.contains("REJECTED b") and checked.stdout.contains("REJECTED c")
    } else {
      expect checked.exit_code == 2 and not checked.stdout.contains("ACCEPTED")
    }

    // The last case is past the end of the run, so no operation was left out.
    if passed_first == 120 {
      main_host().edit_disk(disk => { expect disk.failing_calls.size == 1 })
    }
  })
}
