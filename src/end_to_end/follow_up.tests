// The follow-up, and the clusters that it finds in folders and below higher ones.
import server/scenarios { CommandResult, remove_file, run_command, write_file }
import ./helpers { Few, damage, deliver, pages, repair_advice, run_check, tolerant, with_tool }

// Four reels of 25 pages, of which the second is ruined.
fn deliver_with_ruined_reel() {
  deliver(pages("a", 4, 25))
  for page in 1..=25 { damage("a/reel2/{page}.tif") }
}

test "follow-up reads find a ruined folder" with scenarios {
  with_tool(() => {
    deliver_with_ruined_reel()
    expect run_check().stdout.contains("""
        Follow-up reads, which aren't part of the odds: 24 of 48 failed
          CLUSTER in a/reel2/: 24 of 24 failed there, 0 of 24 failed elsewhere
          24 files failed in a/reel2/
      """)
  })
}

test "damage that's everywhere is no cluster, and no file is read twice" with scenarios {
  with_tool(() => {
    paths = pages("a", 4, 10)
    deliver(paths)
    for path in paths { damage(path) }
    printed = run_check().stdout
    expect printed.count("No clear cluster in") == 4 and not printed.contains("CLUSTER")
    expect paths.all(path => printed.count("{path}: CRC-32") == 1)
    expect printed.ends_with("Files read: 1 for samples, 39 for follow-up\n{repair_advice}")
    expect run_check("--folders 1").stdout
      .contains("Not followed up: 3 more folders with a failure")
    expect run_check("--folders 3").stdout.contains("Not followed up: 1 more folder with a failure")
  })
}

test "a follow-up reads 30 files in each of 10 folders, unless it's told otherwise" with scenarios {
  with_tool(() => {
    paths = pages("a", 12, 40)
    deliver(paths)
    for path in paths { damage(path) }

    // The survey reads 30 files, or the sample's 6 if that's more.
    expect run_check().stdout
      .ends_with("for samples, {30 + 10 * 30} for follow-up\n{repair_advice}")
    expect run_check("--follow-up 4 --folders 2").stdout
      .ends_with("for samples, {6 + 2 * 4} for follow-up\n{repair_advice}")
  })
}

test "follow-up reads change no verdict and no odds" with scenarios {
  with_tool(() => {
    deliver_with_ruined_reel()
    seed = each(1..=16)
    command = "check m.csv d --damage 50% --risk 20% --seed {seed} --follow-up"
    without = run_command("{command} 0")
    thorough = run_command("{command} {each(1, 1000)}")
    (verdicts, _) = without.stdout.cut_text("\nBatches:")
    expect thorough.exit_code == without.exit_code and thorough.stdout.starts_with(verdicts)
    ending = "0 for follow-up\n{if without.exit_code == 1 { repair_advice } else { "" }}"
    expect thorough.stdout.contains(without.stdout[verdicts.size..].trim_suffix(ending))
    expect without.stdout.ends_with(", {ending}")
  })
}

test "wrong sizes don't steer the follow-up" with scenarios {
  with_tool(() => {
    deliver(pages("courier", 2, 3))
    for page in 1..=2 { write_file("d/courier/reel2/{page}.tif", "c\n") }
    command = "check m.csv d --damage 30% --risk 10% --seed 2027"
    expect run_command(command) == CommandResult {
      exit_code: 1,
      stdout: """
        Seed: 2027
        A batch with 30% or more of its files damaged is accepted at most 10% of the time.

        REJECTED courier (6 files): 2 files failed on name or size
          2 files failed in courier/reel2/
            courier/reel2/1.tif: size is 2, not 24
            courier/reel2/2.tif: size is 2, not 24
          Follow-up reads, which aren't part of the odds: 0 of 4 failed

        Batches: 0 accepted, 1 rejected
        Unlisted names: 0
        Files read: 0 for samples, 4 for follow-up
        After a repair, check a rejected batch with its full manifest and a new seed.

        """,
    }
  })
}

// The paths of a newspaper's pages, such as g/reel1/issue1/1.tif.
fn issues_in(folder: Str, issues: Int, pages_each: Int) -> List<Text> {
  List.filled_by(issues * pages_each, at => {
    "{folder}/issue{1 + at / pages_each}/{1 + at % pages_each}.tif"
  })
}

test "a ruined reel is named, though its pages lie in small issue folders" with scenarios {
  with_tool(() => {
    for reel in 1..=3 { deliver(issues_in("g/reel{reel}", 3, 2), batch: "gazette") }
    for path in issues_in("g/reel2", 3, 2) { damage(path) }
    command = "check m.csv d --damage 30% --risk 10% --follow-up 12 --seed 2045"
    expect run_command(command) == CommandResult {
      exit_code: 1,
      stdout: """
        Seed: 2045
        A batch with 30% or more of its files damaged is accepted at most 10% of the time.

        REJECTED gazette (18 files): the sample of 5 failed at read 1
          g/reel2/issue3/2.tif: CRC-32 is 9c04f6c5, not 2c2ab819
          Follow-up reads, which aren't part of the odds: 3 of 13 failed
            CLUSTER below g/reel2/: 2 of 2 failed there, 0 of 10 failed elsewhere
            No clear cluster in g/reel2/issue3/: 1 of 1 failed there, 1 of 11 failed elsewhere
            No clear cluster in g/reel2/issue1/: 2 of 2 failed there, 1 of 11 failed elsewhere
            2 files failed in g/reel2/issue1/
              g/reel2/issue1/1.tif: CRC-32 is 4c3b9d3c, not fc15d3e0
              g/reel2/issue1/2.tif: CRC-32 is 0b9be7ec, not bbb5a930
            1 file failed in g/reel2/issue3/
              g/reel2/issue3/1.tif: CRC-32 is dba48c15, not 6b8ac2c9

        Batches: 0 accepted, 1 rejected
        Unlisted names: 0
        Files read: 1 for samples, 13 for follow-up
        After a repair, check a rejected batch with its full manifest and a new seed.

        """,
    }
  })
}

test "a higher folder that's no cluster gets no line" with scenarios {
  with_tool(() => {
    for reel in 1..=4 { deliver(issues_in("g/reel{reel}", 3, 3), batch: "gazette") }
    for page in ["issue1/1", "issue2/3", "issue3/2"] { damage("g/reel2/{page}.tif") }
    command = "check m.csv d {tolerant} --follow-up 12 --folders 0 --seed 2048"
    expect run_command(command) == CommandResult {
      exit_code: 4,
      stdout: """
        Seed: 2048
        A batch with 30% or more of its files damaged is accepted at most 10% of the time.
        With the right names and sizes, one with 10% or less is rejected at most 10% of the time.

        ACCEPTED gazette (36 files): 1 of 13 failed, and the sample of 14 allows 2
          g/reel2/issue2/3.tif: CRC-32 is 0713d4c1, not b73d9a1d
          Follow-up reads, which aren't part of the odds: 2 of 14 failed
            Not followed up: 3 more folders with a failure (see --folders)
            1 file failed in g/reel2/issue1/
              g/reel2/issue1/1.tif: CRC-32 is 4c3b9d3c, not fc15d3e0
            1 file failed in g/reel2/issue3/
              g/reel2/issue3/2.tif: CRC-32 is 9c04f6c5, not 2c2ab819

        Batches: 1 accepted, 0 rejected
        Failed files in accepted batches: 3
        Unlisted names: 0
        Files read: 13 for samples, 14 for follow-up

        """,
    }
  })
}

test "one cluster may lie below another, and --folders limits neither" with scenarios {
  with_tool(() => {
    for reel in ["am/reel1", "am/reel2", "pm/reel1", "pm/reel2"] {
      deliver(issues_in("{reel}/tif", 2, 4), batch: "gazette")
    }

    deliver(["pm/reel1/tif/target.tif"], batch: "gazette")
    for path in issues_in("pm/reel1/tif", 2, 4) + ["pm/reel1/tif/target.tif"] { damage(path) }
    command = "check m.csv d --damage 30% --risk 10% --folders 0 --seed 2027"
    expect run_command(command) == CommandResult {
      exit_code: 1,
      stdout: """
        Seed: 2027
        A batch with 30% or more of its files damaged is accepted at most 10% of the time.

        REJECTED gazette (33 files): the sample of 6 failed at read 1
          pm/reel1/tif/issue2/4.tif: CRC-32 is d33c75ff, not 32e40dfb
          Follow-up reads, which aren't part of the odds: 7 of 30 failed
            CLUSTER below pm/: 7 of 14 failed there, 0 of 16 failed elsewhere
            CLUSTER below pm/reel1/tif/: 7 of 7 failed there, 0 of 23 failed elsewhere
            Not followed up: 3 more folders with a failure (see --folders)
            1 file failed in pm/reel1/tif/
              pm/reel1/tif/target.tif: CRC-32 is 0e395892, not 3886fb32
            3 files failed in pm/reel1/tif/issue1/
              pm/reel1/tif/issue1/1.tif: CRC-32 is 2a34e012, not cbec9816
              pm/reel1/tif/issue1/3.tif: CRC-32 is 50f4b372, not b12ccb76
              pm/reel1/tif/issue1/4.tif: CRC-32 is e2d46f62, not 030c1766
            3 files failed in pm/reel1/tif/issue2/
              pm/reel1/tif/issue2/1.tif: CRC-32 is 1bdcfa8f, not fa04828b
              pm/reel1/tif/issue2/2.tif: CRC-32 is 5c7c805f, not bda4f85b
              pm/reel1/tif/issue2/3.tif: CRC-32 is 611ca9ef, not 80c4d1eb

        Batches: 0 accepted, 1 rejected
        Unlisted names: 0
        Files read: 1 for samples, 30 for follow-up
        After a repair, check a rejected batch with its full manifest and a new seed.

        """,
    }
  })
}

test "one folder can be a cluster both by its own files and by all that are below it"
    with scenarios {
  with_tool(() => {
    ruined = pages("g", 1, 8) + ["g/reel1/a/1.tif", "g/reel1/b/1.tif"]
    deliver(ruined + List.filled_by(14, at => "g/reel2/{1 + at}.tif"), batch: "gazette")
    for path in ruined { damage(path) }
    command = "check m.csv d --damage 30% --risk 10% --folders 1 --seed 2027"
    expect run_command(command) == CommandResult {
      exit_code: 1,
      stdout: """
        Seed: 2027
        A batch with 30% or more of its files damaged is accepted at most 10% of the time.

        REJECTED gazette (24 files): the sample of 6 failed at read 3
          g/reel1/3.tif: CRC-32 is 7b9293fd, not 26d42bcd
          Follow-up reads, which aren't part of the odds: 9 of 21 failed
            CLUSTER below g/reel1/: 9 of 9 failed there, 0 of 12 failed elsewhere
            CLUSTER in g/reel1/: 7 of 7 failed there, 2 of 14 failed elsewhere
            Not followed up: 2 more folders with a failure (see --folders)
            7 files failed in g/reel1/
              g/reel1/1.tif: CRC-32 is 0152c09d, not 5c1478ad
              g/reel1/2.tif: CRC-32 is 46f2ba4d, not 1bb4027d
              g/reel1/4.tif: CRC-32 is c9b24fed, not 94f4f7dd
              g/reel1/5.tif: CRC-32 is f4d2665d, not a994de6d
              g/reel1/6.tif: CRC-32 is b3721c8d, not ee34a4bd
              g/reel1/7.tif: CRC-32 is 8e12353d, not d3548d0d
              g/reel1/8.tif: CRC-32 is 0c42a2ec, not 51041adc
            1 file failed in g/reel1/a/
              g/reel1/a/1.tif: CRC-32 is 6f47cb78, not 75bb9b73
            1 file failed in g/reel1/b/
              g/reel1/b/1.tif: CRC-32 is 5eafd1e5, not 445381ee

        Batches: 0 accepted, 1 rejected
        Unlisted names: 0
        Files read: 3 for samples, 21 for follow-up
        After a repair, check a rejected batch with its full manifest and a new seed.

        """,
    }
  })
}

test "reel10 isn't counted as part of reel1" with scenarios {
  with_tool(() => {
    for reel in [1, 10, 2] {
      paths = List.filled_by(6, at => "g/reel{reel}/{["a", "b"][at / 3]}/{1 + at % 3}.tif")
      deliver(paths, batch: "gazette")
      if reel == 1 {
        for path in paths { damage(path) }
      }
    }

    command = "check m.csv d --damage 30% --risk 10% --folders 0 --seed 2027"
    expect run_command(command) == CommandResult {
      exit_code: 1,
      stdout: """
        Seed: 2027
        A batch with 30% or more of its files damaged is accepted at most 10% of the time.

        REJECTED gazette (18 files): the sample of 5 failed at read 1
          g/reel1/a/3.tif: CRC-32 is 15879818, not 0f7bc813
          Follow-up reads, which aren't part of the odds: 5 of 17 failed
            CLUSTER below g/reel1/: 5 of 5 failed there, 0 of 12 failed elsewhere
            Not followed up: 2 more folders with a failure (see --folders)
            2 files failed in g/reel1/a/
              g/reel1/a/1.tif: CRC-32 is 6f47cb78, not 75bb9b73
              g/reel1/a/2.tif: CRC-32 is 28e7b1a8, not 321be1a3
            3 files failed in g/reel1/b/
              g/reel1/b/1.tif: CRC-32 is 5eafd1e5, not 445381ee
              g/reel1/b/2.tif: CRC-32 is 190fab35, not 03f3fb3e
              g/reel1/b/3.tif: CRC-32 is 246f8285, not 3e93d28e

        Batches: 0 accepted, 1 rejected
        Unlisted names: 0
        Files read: 1 for samples, 17 for follow-up
        After a repair, check a rejected batch with its full manifest and a new seed.

        """,
    }
  })
}

// How many subfolders each folder has, at each level of a tree.
type Branches = Int where 2 <= it <= 3
type Levels = List<Branches> where 1 <= it.size <= 3

test "a folder that's wholly ruined is named, however far above its pages it lies" (
  levels: Levels,
  ruined_level: Few,
  position: u8,
) with scenarios {
  with_tool(() => {
    var tree: List<List<Text>> = [["a"]]
    for above, branches in levels {
      tree.push(tree[above].flat_map(folder => List.filled_by(branches, at => "{folder}/{at}")))
    }

    candidates = tree[1 + ruined_level % levels.size]
    ruined = candidates[position % candidates.size]
    paths = tree[levels.size].flat_map(folder => List.filled_by(4, at => "{folder}/{at}.tif"))
    below = paths.filter(path => path.starts_with("{ruined}/"))

    // The missing file rejects the batch, and the follow-up then reads all the rest.
    deliver(paths + ["{ruined}/lost.tif"])
    remove_file("d/{ruined}/lost.tif")
    for path in below { damage(path) }
    counts = "{below.size} of {below.size} failed there, 0 of {paths.size - below.size}"
    expect run_check("--follow-up {paths.size}").stdout
      .lines()
      .any(line => line.starts_with("    CLUSTER ") and line.contains(" {ruined}/: {counts} "))
  })
}
