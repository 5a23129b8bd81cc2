// Names that could forge a line of the report, and its advice on repairs.
import server/scenarios { CommandResult, read_file, run_command, write_file }
import ./helpers {
  Deliveries, allow_one, damage, deliver, deliver_in_states, pages, repair, repair_advice,
  run_check, with_tool,
}

// This could end a line and forge the next, or move a terminal's cursor, or reverse the text. A
// manifest can't have a CR or an LF in a name, so it has a form feed and a vertical tab.
const forgery = "\u{c}\u{b}ACCEPTED\u{1b}[A\u{202e}"
const forgery_with_line_break = "\r\nACCEPTED\u{1b}[A\u{202e}"
const shown = "\u{fffd}\u{fffd}ACCEPTED\u{fffd}[A\u{fffd}"

test "no name can forge a line, wherever it's printed" with scenarios {
  with_tool(() => {
    // Each ~ stands for the forgery. The checksum is that of "x".
    rows = """
      batch,path,size,crc32
      "a~","a~/sound~",1,8cdc1683
      "b~","b~/damaged~",1,8cdc1683
      "c~","c~/damaged~",1,8cdc1683
      "c~","c~/folder~",1,8cdc1683
      "c~","file~/below~",1,8cdc1683
      "c~","missing~",1,8cdc1683
      """
    write_file("m.csv", rows.replace("~", forgery))
    write_file("d/a~/sound~".replace("~", forgery), "x")
    for path in ["b~/damaged~", "c~/damaged~", "c~/folder~/inside", "file~"] {
      write_file("d/{path.replace("~", forgery)}", "y")
    }

    write_file("d/unlisted{forgery_with_line_break}", "y")
    seed = "1{forgery_with_line_break}"
    expect run_command("check m.csv d --damage 1% --risk 5% --seed '{seed}'") == CommandResult {
      exit_code: 1,
      stdout: """
        Seed: 1~
        A batch with 1% or more of its files damaged is accepted at most 5% of the time.

        ACCEPTED a~ (1 file): the sample of 1 passed
        REJECTED b~ (1 file): the sample of 1 failed at read 1
          b~/damaged~: CRC-32 is fbdb2615, not 8cdc1683
        REJECTED c~ (4 files): 3 files failed on name or size
          1 file failed in ./
            missing~: missing
          1 file failed in c~/
            c~/folder~: not a regular file
          1 file failed in file~/
            file~/below~: can't be read: it isn't a folder
          Follow-up reads, which aren't part of the odds: 1 of 1 failed
            Nothing to compare for c~/: 1 of 1 failed there, 0 of 0 failed elsewhere
            1 file failed in c~/
              c~/damaged~: CRC-32 is fbdb2615, not 8cdc1683
        UNLISTED unlisted~
        UNSEARCHED file~/: can't be read: it isn't a folder

        Batches: 1 accepted, 2 rejected
        Unlisted names: 1
        Files read: 2 for samples, 1 for follow-up
        After a repair, check a rejected batch with its full manifest and a new seed.

        """.replace("~", shown),
    }

    expect run_command("plan m.csv --damage 1% --risk 5%").stdout
      == """
        a~: sample 1 of 1 file
        b~: sample 1 of 1 file
        c~: sample 4 of 4 files
        In all: sample 6 of 6 files

        """.replace("~", shown)
  })
}

test "no name can forge a line under an accepted batch, or when the rates are too close"
    with scenarios {
  with_tool(() => {
    var rows = "batch,path,size,crc32\n"
    for page in 0..60 {
      rows.add("\"a{forgery}\",\"{page}{forgery}\",1,8cdc1683\n")
      write_file("d/{page}{forgery}", if page == 0 { "y" } else { "x" })
    }

    write_file("m.csv", rows)
    command = "check m.csv d --risk 0% --supplier-risk 0% --seed 1"
    expect run_command("{command} --damage 3% --tolerate 2%").stdout.contains("""
      ACCEPTED a{shown} (60 files): 1 of 60 failed, and the sample of 60 allows 1
        0{shown}: CRC-32 is fbdb2615, not 8cdc1683

      """)
    expect run_command("{command} --damage 90% --tolerate 85%").stderr
      .contains(`batch "a\x0c\x0bACCEPTED\x1b[A\xe2\x80\xae" would need`)
  })
}

test "a rejection advises a new seed, since the old one would accept a false repair"
    with scenarios {
  with_tool(() => {
    paths = pages("a", 2, 10)
    deliver(paths)
    for path in paths { damage(path) }
    rejected = run_check("--follow-up 4 --folders 0 --resend again.csv")
    expect rejected.stdout.ends_with("Files read: 1 for samples, 5 for follow-up\n{repair_advice}")

    // Only the 6 files on the list are mended, and 14 are left damaged.
    list = read_file("again.csv") else panic("the check saved it")
    for path in paths.filter(path => list.contains(path)) { repair(path) }
    expect run_check().exit_code == 0
    expect run_command("check m.csv d --damage 50% --risk 2% --seed 2").exit_code == 1
  })
}

test "a report ends with the advice on repairs exactly when it rejects a batch" (
  states: Deliveries,
  has_wrong_names: Bool,
  is_tolerant: Bool,
) with scenarios {
  with_tool(() => {
    deliver_in_states(states, has_wrong_names)
    printed = run_check(if is_tolerant { allow_one } else { "" }).stdout
    (_, last_lines) = printed.cut_text("\nFiles read: ")
    expect last_lines?.cut('\n').1
      == if printed.contains("\nREJECTED ") { repair_advice } else { "" }
  })
}
