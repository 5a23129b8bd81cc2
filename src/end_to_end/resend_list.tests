// What's in the list that --resend saves, and that it's saved whole or not at all.
import server/scenarios {
  CommandResult, check_all_or_nothing, check_concurrent, main_host, read_file, remove_file,
  run_command, write_file,
}
import ./helpers {
  Deliveries, Few, allow_one, damage, deliver, deliver_in_states, deliver_three_batches, pages,
  run_check, scan_of, stand_in, terms, with_tool,
}
import ./manifests { line_break_refusal }

pub const list_header = "batch,path,size,crc32,problem\n"

// This is longer than the lists that replace it.
pub const older_list = list_header + "old,old/0.tif,1,00000000,missing\n".repeat(12)

pub const list_of_three_batches = list_header
  + "b,b/reel1/1.tif,18,413bcbbe,\"CRC-32 is 1c7d738e, not 413bcbbe\"\n"
  + "c,c/reel1/1.tif,18,9cad123b,\"size is 0, not 18\"\n"

// Makes the list as staff did, by picking the failed files out of a report and cutting their rows
// from m.csv. No name may need quotes.
pub fn list_by_hand(printed: Str) -> Text {
  manifest_rows = (read_file("m.csv") else panic("deliver wrote it")).lines().map(row => "{row}")
  var list = copy list_header
  for batch_report in printed.replace("\nACCEPTED ", "\nREJECTED ").split_text("\nREJECTED ") {
    var picked = List<(Text, Text)>()
    for line in batch_report.lines() {
      (path, some(problem)) = line.trim_start().cut_text(": ") else continue
      row = manifest_rows.first_where(row => row.split(',').get(1) == path) else continue
      picked.push(
        (path, if problem.has(',') { "{row},\"{problem}\"\n" } else { "{row},{problem}\n" })
      )
    }

    for (_, row) in picked.sorted() { list.add(row) }
  }

  list
}

fn every_file() -> Map<Text, List<u8>> {
  var files = Map<Text, List<u8>>()
  main_host().edit_disk(disk => { files = copy disk.files })
  files
}

test "the list has the failed files, and what comes back can be checked against it" with scenarios {
  with_tool(() => {
    deliver(pages("herald", 2, 3) + pages("courier", 2, 3) + pages("gazette", 2, 3))
    for path in ["herald/reel1/1.tif", "gazette/reel2/2.tif", "gazette/reel2/3.tif"] {
      damage(path)
    }

    write_file("d/herald/reel1/3.tif", "page")
    remove_file("d/herald/reel2/1.tif")
    expect run_command("check m.csv d --damage 30% --risk 10% --seed 2027 --resend again.csv")
      == CommandResult {
        exit_code: 1,
        stdout: """
          Seed: 2027
          A batch with 30% or more of its files damaged is accepted at most 10% of the time.

          REJECTED herald (6 files): 2 files failed on name or size
            1 file failed in herald/reel1/
              herald/reel1/3.tif: size is 4, not 23
            1 file failed in herald/reel2/
              herald/reel2/1.tif: missing
            Follow-up reads, which aren't part of the odds: 1 of 4 failed
              No clear cluster in herald/reel1/: 1 of 2 failed there, 0 of 2 failed elsewhere
              1 file failed in herald/reel1/
                herald/reel1/1.tif: CRC-32 is ba543859, not b8b134c1
          ACCEPTED courier (6 files): the sample of 4 passed
          REJECTED gazette (6 files): the sample of 4 failed at read 2
            gazette/reel2/3.tif: CRC-32 is a3a9986a, not 5d7f6610
            Follow-up reads, which aren't part of the odds: 1 of 4 failed
              No clear cluster in gazette/reel2/: 1 of 2 failed there, 0 of 2 failed elsewhere
              1 file failed in gazette/reel2/
                gazette/reel2/2.tif: CRC-32 is 9ec9b1da, not 601f4fa0

          Batches: 1 accepted, 2 rejected
          Unlisted names: 0
          Files read: 6 for samples, 8 for follow-up
          After a repair, check a rejected batch with its full manifest and a new seed.

          """,
      }

    expect read_file("again.csv") == """
      batch,path,size,crc32,problem
      herald,herald/reel1/1.tif,23,b8b134c1,"CRC-32 is ba543859, not b8b134c1"
      herald,herald/reel1/3.tif,23,c27167a1,"size is 4, not 23"
      herald,herald/reel2/1.tif,23,89592e5c,missing
      gazette,gazette/reel2/2.tif,24,601f4fa0,"CRC-32 is 9ec9b1da, not 601f4fa0"
      gazette,gazette/reel2/3.tif,24,5d7f6610,"CRC-32 is a3a9986a, not 5d7f6610"

      """

    expect run_command("select again.csv --damage 0% --risk 0% --seed 2027") == CommandResult {
      stdout: """
        batch,path
        herald,herald/reel2/1.tif
        herald,herald/reel1/1.tif
        herald,herald/reel1/3.tif
        gazette,gazette/reel2/3.tif
        gazette,gazette/reel2/2.tif

        """,
    }

    for path in [
      "gazette/reel2/2.tif", "gazette/reel2/3.tif", "herald/reel1/1.tif", "herald/reel1/3.tif",
      "herald/reel2/1.tif",
    ] {
      write_file("back/{path}", scan_of(path))
    }

    expect run_command("check again.csv back --damage 0% --risk 0% --seed 2027") == CommandResult {
      stdout: """
        Seed: 2027
        A batch with any of its files damaged is accepted at most 0% of the time.

        ACCEPTED herald (3 files): the sample of 3 passed
        ACCEPTED gazette (2 files): the sample of 2 passed

        Batches: 2 accepted, 0 rejected
        Unlisted names: 0
        Files read: 5 for samples, 0 for follow-up

        """,
    }
  })
}

test "an accepted batch's failures replace an older list, with their names quoted" with scenarios {
  with_tool(() => {
    paths = List.filled_by(20, at => "écho/reel {1 + at / 10}, a/{at % 10}.tif")
    deliver(paths, batch: `Écho, "soir"`)
    for page in [4, 6] { damage("écho/reel 2, a/{page}.tif") }
    write_file("lists/again.csv", older_list)
    options = "--damage 30% --risk 10% --tolerate 10% --supplier-risk 20% --seed 2027"
    expect run_command("check m.csv d {options} --resend lists/again.csv") == CommandResult {
      exit_code: 4,
      stdout: """
        Seed: 2027
        A batch with 30% or more of its files damaged is accepted at most 10% of the time.
        With the right names and sizes, one with 10% or less is rejected at most 20% of the time.

        ACCEPTED Écho, "soir" (20 files): 1 of 12 failed, and the sample of 13 allows 2
          écho/reel 2, a/6.tif: CRC-32 is abc628f9, not 24139848
          Follow-up reads, which aren't part of the odds: 1 of 8 failed
            No clear cluster in écho/reel 2, a/: 1 of 3 failed there, 0 of 5 failed elsewhere
            1 file failed in écho/reel 2, a/
              écho/reel 2, a/4.tif: CRC-32 is d1067b99, not 5ed3cb28

        Batches: 1 accepted, 0 rejected
        Failed files in accepted batches: 2
        Unlisted names: 0
        Files read: 12 for samples, 8 for follow-up

        """,
    }

    expect read_file("lists/again.csv") == """
      batch,path,size,crc32,problem
      "Écho, ""soir""\","écho/reel 2, a/4.tif",26,5ed3cb28,"CRC-32 is d1067b99, not 5ed3cb28"
      "Écho, ""soir""\","écho/reel 2, a/6.tif",26,24139848,"CRC-32 is abc628f9, not 24139848"

      """

    expect run_command("select lists/again.csv --damage 0% --risk 0% --seed 2027")
      == CommandResult {
        stdout: """
          batch,path
          "Écho, ""soir""\","écho/reel 2, a/6.tif"
          "Écho, ""soir""\","écho/reel 2, a/4.tif"

          """,
      }
  })
}

test "if nothing failed, the list has its first line alone, even with an unlisted name"
    with scenarios {
  with_tool(() => {
    deliver(["courier/1.tif", "courier/2.tif", "courier/3.tif"])
    write_file("d/courier/Thumbs.db", "x")
    write_file("again.csv", older_list)
    expect run_command("check m.csv d --damage 30% --risk 10% --seed 2027 --resend again.csv")
      == CommandResult {
        exit_code: 3,
        stdout: """
          Seed: 2027
          A batch with 30% or more of its files damaged is accepted at most 10% of the time.

          ACCEPTED courier (3 files): the sample of 3 passed
          UNLISTED courier/Thumbs.db

          Batches: 1 accepted, 0 rejected
          Unlisted names: 1
          Files read: 3 for samples, 0 for follow-up

          """,
      }

    expect read_file("again.csv") == list_header
    expect run_command("plan again.csv --damage 0% --risk 0%")
      == CommandResult { exit_code: 2, stderr: "spotcheck: bad manifest: it lists no files\n" }
  })
}

test "batches that are read side by side give the list in the report's order" with scenarios {
  with_tool(() => {
    deliver_three_batches()
    usual = run_check()
    simulate(only: [], () => {
      expect run_check("--resend again.csv") == usual
      expect read_file("again.csv") == list_of_three_batches
    })
  })
}

test "the list is what staff would pick out of the report, which it doesn't change" (
  states: Deliveries,
  has_wrong_names: Bool,
  is_tolerant: Bool,
  follow_up: Few,
) with scenarios {
  with_tool(() => {
    deliver_in_states(states, has_wrong_names)
    options = "--follow-up {follow_up} {if is_tolerant { allow_one } else { "" }}"
    var expected = every_file()
    usual = run_check(options)
    expect usual.exit_code != 2 and every_file() == expected

    expect run_check("{options} --resend again.csv") == usual
    expected["again.csv"] = list_by_hand(usual.stdout).into_bytes()
    expect every_file() == expected
  })
}

const odd_pieces: List<Text> = [
  "x",
  ",",
  "\"",
  "\n",
  "\r",
  " ",
  "=",
  "\u{feff}",
  "\u{1b}",
  "é",
  stand_in,
]

type Piece = Int where 0 <= it <= 10
type OddName = List<Piece> where 1 <= it.size <= 5

test "any name reads back from the list as it was in the manifest, unless it has a line break" (
  batch: OddName,
  path: OddName,
) with scenarios {
  with_tool(() => {
    cells = [batch, path].map(name => name.map(at => odd_pieces[at].replace("\"", "\"\"")).join(""))
    write_file("m.csv", "batch,path,size,crc32\n\"{cells[0]}\",\"{cells[1]}\",1,00000000\n")
    write_file("d/unlisted", "")
    checked = run_check("--resend again.csv")
    if cells.any(cell => cell.has('\n') or cell.has('\r')) {
      expect checked == line_break_refusal(2) and read_file("again.csv") is none
      return
    }

    expect checked.exit_code == 1
    selection = run_command("select m.csv {terms}")
    expect run_command("select again.csv {terms}") == selection
    names = selection.stdout.trim_prefix("batch,path\n").trim_suffix("\n")
    expect read_file("again.csv") == "{list_header}{names},1,00000000,missing\n"
  })
}

test "a check that stops for another reason changes no file" with scenarios {
  with_tool(() => {
    deliver(pages("mercury", 6, 10))
    write_file("bad.csv", "batch,path,size,crc32\na,1,big,00000000\n")
    write_file("again.csv", older_list)
    arguments = each(
      "bad.csv d {terms}",
      "absent.csv d {terms}",
      "m.csv absent {terms}",
      "m.csv d --damage 1% --risk 5%",
      "m.csv d --damage 90% --risk 5% --tolerate 85% --supplier-risk 0% --seed 1",
    )
    before = every_file()
    stopped = run_command("check {arguments} --resend {each("again.csv", "new.csv")}")
    expect stopped.exit_code == 2 and stopped == run_command("check {arguments}")
    expect every_file() == before
  })
}

test "a disk that's too full for the list leaves the older one, after the whole report"
    with scenarios {
  with_tool(() => {
    deliver_three_batches()
    write_file("again.csv", older_list)
    main_host().edit_disk(disk => { disk.free_bytes = 10 })
    before = every_file()
    expect run_check("--resend again.csv") == CommandResult {
      exit_code: 2,
      stdout: run_check().stdout,
      stderr: "spotcheck: can't save the list: \"again.csv\": the disk is full\n",
    }

    expect every_file() == before
  })
}

// A disk error in the delivery rightly gives a third list, so the next test has the disk's errors.
test "a kill or a power cut leaves the older list or the whole new one" with scenarios {
  with_tool(() => {
    deliver(["a/1"])
    write_file("again.csv", older_list)
    check_all_or_nothing("check m.csv d {terms} --resend again.csv", except: [:error])
  })
}

test "whichever file operation fails, the list agrees with the report or the check exits with 2"
    with scenarios {
  with_tool(() => {
    deliver_three_batches()
    write_file("again.csv", older_list)
    passed_first = each(0..=200)
    main_host().edit_disk(disk => { disk.failing_calls = [passed_first] })
    checked = run_check("--resend again.csv")
    main_host().edit_disk(disk => {
      // The last case is past the end of the run, so no operation was left out.
      if passed_first == 200 { expect disk.failing_calls.size == 1 }
      disk.failing_calls = []
    })

    saved = read_file("again.csv")
    if checked.exit_code != 2 {
      expect checked.exit_code == 1 and saved == list_by_hand(checked.stdout)
    } else if checked.stdout.contains("Batches:") {
      // The new list is in place if it was only the last sync that failed.
      expect checked.stderr.starts_with("spotcheck: can't save the list: \"again.csv\"")
      expect saved == older_list or saved == list_of_three_batches
    } else {
      expect saved == older_list
    }
  })
}

test "two checks that save to one file leave one whole list" with scenarios {
  with_tool(() => {
    deliver(["a/1"])
    write_file("other.csv", "batch,path,size,crc32\nb,b/1,1,00000000\n")
    check_concurrent(
      "check m.csv d {terms} --resend again.csv",
      "check other.csv d {terms} --resend again.csv",
    )
  })
}
