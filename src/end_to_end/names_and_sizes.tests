// Files that are missing or the wrong size, names that aren't listed, and folders that can't be.
import file_details
import system
import server/scenarios {
  CommandResult, main_host, read_file, remove_file, run_command, write_file,
}
import ./helpers { damage, deliver, pages, run_check, stand_in, terms, with_tool }

test "a delivery that isn't there gets no verdict" with scenarios {
  with_tool(() => {
    deliver(["a/1"])
    expect run_command("check m.csv x {terms}")
      == CommandResult { exit_code: 2, stderr: "spotcheck: \"x\": no such file or folder\n" }
  })
}

test "any wrong name or size rejects its batch, with no sample read" with scenarios {
  with_tool(() => {
    deliver(pages("a", 2, 10) + pages("b", 1, 1))
    remove_file("d/a/reel2/4.tif")
    write_file("d/a/reel2/2.tif", "")
    write_file("d/a/reel1/10.tif", "too long for this very page")
    checked = run_check()
    expect checked.exit_code == 1
    expect checked.stdout.ends_with("""
      REJECTED a (20 files): 3 files failed on name or size
        1 file failed in a/reel1/
          a/reel1/10.tif: size is 27, not 19
        2 files failed in a/reel2/
          a/reel2/2.tif: size is 0, not 18
          a/reel2/4.tif: missing
        Follow-up reads, which aren't part of the odds: 0 of 17 failed
      ACCEPTED b (1 file): the sample of 1 passed

      Batches: 1 accepted, 1 rejected
      Unlisted names: 0
      Files read: 1 for samples, 17 for follow-up
      After a repair, check a rejected batch with its full manifest and a new seed.

      """)
  })
}

test "a folder doesn't pass for a file, and the delivery's own folder is shown as ./"
    with scenarios {
  with_tool(() => {
    deliver(["1.tif", "2.tif", "3.tif", "4.tif"], batch: "gazette")
    remove_file("d/1.tif")
    write_file("d/1.tif/x", "x")
    damage("3.tif")
    command = "check m.csv d --damage 30% --risk 10% --seed 2027"
    expect run_command(command) == CommandResult {
      exit_code: 1,
      stdout: """
        Seed: 2027
        A batch with 30% or more of its files damaged is accepted at most 10% of the time.

        REJECTED gazette (4 files): 1 file failed on name or size
          1 file failed in ./
            1.tif: not a regular file
          Follow-up reads, which aren't part of the odds: 1 of 3 failed
            Nothing to compare for ./: 1 of 3 failed there, 0 of 0 failed elsewhere
            1 file failed in ./
              3.tif: CRC-32 is f0f07a5b, not bfad798b

        Batches: 0 accepted, 1 rejected
        Unlisted names: 0
        Files read: 0 for samples, 3 for follow-up
        After a repair, check a rejected batch with its full manifest and a new seed.

        """,
    }
  })
}

test "a folder that wasn't delivered is missing, even on a disk that ignores case" with scenarios {
  with_tool(() => {
    main_host().edit_disk(disk => { disk.ignores_case = true })
    write_file("d/reel/1", "x")
    write_file("m.csv", "batch,path,size,crc32\na,reel/1,1,8cdc1683\nb,REEL/1,1,8cdc1683\n")
    checked = run_check()
    expect checked.stdout.contains("ACCEPTED a") and checked.stdout.contains("REEL/1: missing")
    expect checked.exit_code == 1
  })
}

test "a listed path names the file that has its very bytes, and no other" with scenarios {
  with_tool(() => {
    path = each("a/~", "~/a", "~/~/~").replace("~", stand_in)
    write_file("m.csv", "batch,path,size,crc32\nb,{path},1,8cdc1683\n")
    if each(true, false) {
      write_file("d/{system.decode_file_name(path)}", "x")
      expect run_check().exit_code == 0
    } else {
      write_file("d/{path}", "x")
      checked = run_check()
      expect checked.exit_code == 1 and checked.stdout.contains(": missing\nUNLISTED")
    }
  })
}

test "an unlisted name rejects no batch, exits with 3, and can't forge a line" with scenarios {
  with_tool(() => {
    deliver(["a/1"])
    write_file("d/m.csv", read_file("m.csv") else panic("deliver wrote it"))
    expect run_command("check d/m.csv d {terms}").exit_code == 0

    write_file("d/a/x\nACCEPTED b", "")
    checked = run_command("check d/m.csv d {terms}")
    expect checked.exit_code == 3
    expect checked.stdout.contains(
      "1 passed\nUNLISTED a/x\u{fffd}ACCEPTED b\n\nBatches: 1 accepted"
    )
  })
}

test "an unlisted name beside a batch's files doesn't reject it" with scenarios {
  with_tool(() => {
    deliver(pages("courier", 1, 3))
    write_file("d/courier/reel1/Thumbs.db", "x")
    command = "check m.csv d --damage 50% --risk 10% --seed 2027"
    expect run_command(command) == CommandResult {
      exit_code: 3,
      stdout: """
        Seed: 2027
        A batch with 50% or more of its files damaged is accepted at most 10% of the time.

        ACCEPTED courier (3 files): the sample of 2 passed
        UNLISTED courier/reel1/Thumbs.db

        Batches: 1 accepted, 0 rejected
        Unlisted names: 1
        Files read: 2 for samples, 0 for follow-up

        """,
    }
  })
}

test "an unlisted folder is named once, and a manifest in the delivery isn't named" with scenarios {
  with_tool(() => {
    deliver(["g/1.tif", "g/2.tif", "g/3.tif"], batch: "gazette")
    write_file("d/m.csv", read_file("m.csv") else panic("deliver wrote it"))
    for path in ["g/old/1.tif", "g/old/2.tif", "notes.txt"] { write_file("d/{path}", "x") }
    command = "check d/m.csv d --damage 50% --risk 10% --seed 2027"
    expect run_command(command) == CommandResult {
      exit_code: 3,
      stdout: """
        Seed: 2027
        A batch with 50% or more of its files damaged is accepted at most 10% of the time.

        ACCEPTED gazette (3 files): the sample of 2 passed
        UNLISTED notes.txt
        UNLISTED g/old/

        Batches: 1 accepted, 0 rejected
        Unlisted names: 2
        Files read: 2 for samples, 0 for follow-up

        """,
    }
  })
}

test "a name in a folder that can't be listed isn't confirmed, and rejects its batch"
    with scenarios {
  with_tool(() => {
    deliver(["a/b/1"])
    main_host().run_function(() => file_details.chmod("d/a", 0o100))
    checked = run_check()
    expect checked.exit_code == 1
    expect checked.stdout.contains(
      "a/b/1: can't be read: access is denied\nUNSEARCHED a/: can't be read: access is denied\n"
    )
  })
}

test "a file below a folder that can't be listed rejects only its own batch" with scenarios {
  with_tool(() => {
    write_file(
      "m.csv",
      """
        batch,path,size,crc32
        courier,courier/1.tif,2,ddeaa107
        gazette,gazette/reel1/left/1.tif,2,f6c7f2c4
        """,
    )
    write_file("d/courier/1.tif", "a\n")
    write_file("d/gazette/reel1", "not a folder\n")
    command = "check m.csv d --damage 1% --risk 5% --seed 2027"
    expect run_command(command) == CommandResult {
      exit_code: 1,
      stdout: """
        Seed: 2027
        A batch with 1% or more of its files damaged is accepted at most 5% of the time.

        ACCEPTED courier (1 file): the sample of 1 passed
        REJECTED gazette (1 file): 1 file failed on name or size
          1 file failed in gazette/reel1/left/
            gazette/reel1/left/1.tif: can't be read: it isn't a folder
        UNSEARCHED gazette/reel1/: can't be read: it isn't a folder

        Batches: 1 accepted, 1 rejected
        Unlisted names: 0
        Files read: 1 for samples, 0 for follow-up
        After a repair, check a rejected batch with its full manifest and a new seed.

        """,
    }
  })
}
