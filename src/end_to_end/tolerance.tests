// Plans, verdicts and exit codes with --tolerate.
import file_details
import system
import server/scenarios { CommandResult, main_host, remove_file, run_command, write_file }
import ./helpers {
  allow_one, damage, deliver, deliver_with_some_damage, each_command, pages, run_check, selected,
  tolerant, with_tool,
}

test "with a tolerance, plan prints each batch's allowance" with scenarios {
  with_tool(() => {
    deliver(pages("courier", 1, 5) + pages("gazette", 2, 5))
    deliver(pages("herald", 1, 19) + pages("mercury", 6, 7))
    expect run_command("plan m.csv {tolerant}") == CommandResult {
      stdout: """
        courier: sample 3 of 5 files, allow 0 to fail
        gazette: sample 8 of 10 files, allow 1 to fail
        herald: sample 9 of 19 files, allow 1 to fail
        mercury: sample 14 of 42 files, allow 2 to fail
        In all: sample 34 of 76 files

        """,
    }
  })
}

test "with a tolerance, select lists the whole sample" with scenarios {
  with_tool(() => {
    deliver(pages("gazette", 2, 5))
    expect run_command("select m.csv {tolerant} --seed 2027") == CommandResult {
      stdout: """
        batch,path
        gazette,gazette/reel1/1.tif
        gazette,gazette/reel2/3.tif
        gazette,gazette/reel1/3.tif
        gazette,gazette/reel2/1.tif
        gazette,gazette/reel2/5.tif
        gazette,gazette/reel1/5.tif
        gazette,gazette/reel2/4.tif
        gazette,gazette/reel2/2.tif

        """,
    }
  })
}

// The options that come after `--damage 30% --risk 10%`, and what's wrong with them.
const bad_tolerances: List<(Text, Text)> = [
  ("--tolerate 30% --supplier-risk 10%", "--tolerate must be below --damage"),
  ("--tolerate 31% --supplier-risk 10%", "--tolerate must be below --damage"),
  ("--tolerate 10%", "--supplier-risk is needed"),
  ("--supplier-risk 10%", "--tolerate is needed"),
  ("--tolerate 0.1 --supplier-risk 10%", "--tolerate must be from 0% to 100%"),
  ("--tolerate 10% --supplier-risk 5", "--supplier-risk must be from 0% to 100%"),
  ("--tolerate 10% --supplier-risk 100%", "--supplier-risk: must be below 100%"),
]

test "a bad tolerance is refused, and the option at fault is named" with scenarios {
  with_tool(() => {
    deliver(pages("courier", 1, 5))
    (options, message) = bad_tolerances[each(0..bad_tolerances.size)]
    refused = run_command("{each_command()} --damage 30% --risk 10% {options}")
    expect refused is CommandResult { exit_code: 2, stdout: "", .. }
    expect refused.stderr.contains(message)
  })
}

test "rates that are too close print nothing, and name the first batch that they're too close for"
    with scenarios {
  with_tool(() => {
    deliver(pages("courier", 1, 5) + pages("mercury", 6, 10) + pages("herald", 7, 10))
    expect run_command("{each_command()} --damage 90% --risk 5% --tolerate 85% --supplier-risk 0%")
      == CommandResult {
        exit_code: 2,
        stderr: "spotcheck: the rates are too close: batch mercury would need an allowance over 50\n",
      }
  })
}

test "a failed file in an accepted batch exits with 4, even with an unlisted name" with scenarios {
  with_tool(() => {
    deliver(pages("courier", 2, 5) + pages("gazette", 2, 5))
    damage("courier/reel1/3.tif")
    damage("gazette/reel2/4.tif")
    write_file("d/courier/reel1/Thumbs.db", "x")
    expect run_command("check m.csv d {tolerant} --seed 2027 --follow-up 0") == CommandResult {
      exit_code: 4,
      stdout: """
        Seed: 2027
        A batch with 30% or more of its files damaged is accepted at most 10% of the time.
        With the right names and sizes, one with 10% or less is rejected at most 10% of the time.

        ACCEPTED courier (10 files): 0 of 7 failed, and the sample of 8 allows 1
        ACCEPTED gazette (10 files): 1 of 8 failed, and the sample of 8 allows 1
          gazette/reel2/4.tif: CRC-32 is 1189447a, not ef5fba00
        UNLISTED courier/reel1/Thumbs.db

        Batches: 2 accepted, 0 rejected
        Failed files in accepted batches: 1
        Unlisted names: 1
        Files read: 15 for samples, 0 for follow-up

        """,
    }
  })
}

test "with a tolerance and no failed file, the exit codes are as without it" with scenarios {
  with_tool(() => {
    deliver(pages("a", 2, 10))
    damage(selected(allow_one)[7])  // The verdict is settled before this is read.
    checked = run_check(allow_one)
    expect checked.exit_code == 0
    expect checked.stdout.ends_with("""
      Failed files in accepted batches: 0
      Unlisted names: 0
      Files read: 7 for samples, 0 for follow-up

      """)

    write_file("d/extra", "")
    expect run_check(allow_one).exit_code == 3
  })
}

test "no allowance covers a missing file" with scenarios {
  with_tool(() => {
    deliver(pages("courier", 2, 5) + pages("gazette", 2, 5))
    remove_file("d/gazette/reel1/4.tif")
    expect run_command("check m.csv d {tolerant} --seed 2027") == CommandResult {
      exit_code: 1,
      stdout: """
        Seed: 2027
        A batch with 30% or more of its files damaged is accepted at most 10% of the time.
        With the right names and sizes, one with 10% or less is rejected at most 10% of the time.

        ACCEPTED courier (10 files): 0 of 7 failed, and the sample of 8 allows 1
        REJECTED gazette (10 files): 1 file failed on name or size
          1 file failed in gazette/reel1/
            gazette/reel1/4.tif: missing
          Follow-up reads, which aren't part of the odds: 0 of 9 failed

        Batches: 1 accepted, 1 rejected
        Failed files in accepted batches: 0
        Unlisted names: 0
        Files read: 7 for samples, 9 for follow-up
        After a repair, check a rejected batch with its full manifest and a new seed.

        """,
    }
  })
}

test "a file that can't be read uses up the allowance, and isn't replaced" with scenarios {
  with_tool(() => {
    deliver(pages("a", 2, 10))
    sample = selected(allow_one)
    main_host().run_function(() => file_details.chmod(system.any_path("d/{sample[1]}"), 0))
    unreadable = "and the sample of 8 allows 1\n  {sample[1]}: can't be read: access is denied\n"
    accepted = run_check(allow_one)
    expect accepted.exit_code == 4
    expect accepted.stdout.contains("ACCEPTED a (20 files): 1 of 8 failed, {unreadable}")

    damage(sample[7])
    rejected = run_check(allow_one)
    expect rejected.exit_code == 1
    expect rejected.stdout.contains(
      "REJECTED a (20 files): 2 of 8 failed, {unreadable}  {sample[7]}: CRC-32"
    )
  })
}

test "failures over the allowance reject a batch, and all of them steer the follow-up"
    with scenarios {
  with_tool(() => {
    deliver(pages("herald", 3, 10))
    for (reel, page) in [(1, 4), (2, 4), (2, 5)] { damage("herald/reel{reel}/{page}.tif") }
    expect run_command("check m.csv d {tolerant} --seed 2027 --follow-up 2 --folders 1")
      == CommandResult {
        exit_code: 1,
        stdout: """
          Seed: 2027
          A batch with 30% or more of its files damaged is accepted at most 10% of the time.
          With the right names and sizes, one with 10% or less is rejected at most 10% of the time.

          REJECTED herald (30 files): 3 of 4 failed, and the sample of 14 allows 2
            herald/reel1/4.tif: CRC-32 is 72b4b729, not 7051bbb1
            herald/reel2/4.tif: CRC-32 is 435cadb4, not 41b9a12c
            herald/reel2/5.tif: CRC-32 is 7e3c8404, not 7cd9889c
            Follow-up reads, which aren't part of the odds: 0 of 16 failed
              No clear cluster in herald/reel2/: 0 of 7 failed there, 0 of 9 failed elsewhere
              Not followed up: 1 more folder with a failure (see --folders)

          Batches: 0 accepted, 1 rejected
          Failed files in accepted batches: 0
          Unlisted names: 0
          Files read: 4 for samples, 16 for follow-up
          After a repair, check a rejected batch with its full manifest and a new seed.

          """,
      }
  })
}

test "an accepted batch with a failure is followed up, and its verdict stands" with scenarios {
  with_tool(() => {
    deliver(pages("mercury", 5, 8))
    for page in 1..=8 { damage("mercury/reel1/{page}.tif") }
    expect run_command("check m.csv d {tolerant} --seed 2027") == CommandResult {
      exit_code: 4,
      stdout: """
        Seed: 2027
        A batch with 30% or more of its files damaged is accepted at most 10% of the time.
        With the right names and sizes, one with 10% or less is rejected at most 10% of the time.

        ACCEPTED mercury (40 files): 2 of 17 failed, and the sample of 18 allows 3
          mercury/reel1/4.tif: CRC-32 is 8cd93b90, not 720fc5ea
          mercury/reel1/8.tif: CRC-32 is 4929d691, not b7ff28eb
          Follow-up reads, which aren't part of the odds: 6 of 23 failed
            CLUSTER in mercury/reel1/: 6 of 6 failed there, 0 of 17 failed elsewhere
            6 files failed in mercury/reel1/
              mercury/reel1/1.tif: CRC-32 is 4439b4e0, not baef4a9a
              mercury/reel1/2.tif: CRC-32 is 0399ce30, not fd4f304a
              mercury/reel1/3.tif: CRC-32 is 3ef9e780, not c02f19fa
              mercury/reel1/5.tif: CRC-32 is b1b91220, not 4f6fec5a
              mercury/reel1/6.tif: CRC-32 is f61968f0, not 08cf968a
              mercury/reel1/7.tif: CRC-32 is cb794140, not 35afbf3a

        Batches: 1 accepted, 0 rejected
        Failed files in accepted batches: 8
        Unlisted names: 0
        Files read: 17 for samples, 23 for follow-up

        """,
    }
  })
}

test "failed files are counted over the accepted batches alone, and a rejection exits with 1"
    with scenarios {
  with_tool(() => {
    deliver_with_some_damage()
    in_turn = run_check("{allow_one} --jobs 1")
    expect in_turn.exit_code == 1 and in_turn.stdout.contains("""
      Batches: 2 accepted, 1 rejected
      Failed files in accepted batches: 3

      """)
    simulate(only: [], () => { expect run_check(allow_one) == in_turn })
  })
}
