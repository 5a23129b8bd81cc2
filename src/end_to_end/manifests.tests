// Manifests that are refused, and those that only look as if they should be.
import server/scenarios { CommandResult, read_file, run_command, write_file }
import ./helpers { deliver, each_command, with_tool }

test "bad terms and bad manifests exit with 2" with scenarios {
  with_tool(() => {
    deliver(["a/1"])
    bad_terms = each("--damage 1%", "--damage 0.01 --risk 5%", "--damage 1% --risk 100%")
    expect run_command("plan m.csv {bad_terms}") is CommandResult { exit_code: 2, stdout: "", .. }
    expect run_command("plan x.csv --damage 1% --risk 5%")
      == CommandResult { exit_code: 2, stderr: "spotcheck: \"x.csv\": no such file or folder\n" }

    write_file("m.csv", "batch,path,size,crc32\na,1,big,00000000\n")
    expect run_command("plan m.csv --damage 1% --risk 5%") == CommandResult {
      exit_code: 2,
      stderr: "spotcheck: bad manifest: line 2: the size must be a number of bytes\n",
    }
  })
}

test "a path that's listed twice is refused, even in another batch" with scenarios {
  with_tool(() => {
    deliver(["c/1.tif", "c/2.tif"], batch: "courier")
    deliver(["c/1.tif"], batch: "gazette")
    expect run_command("{each_command()} --damage 30% --risk 10%") == CommandResult {
      exit_code: 2,
      stderr: "spotcheck: bad manifest: \"c/1.tif\" is listed twice\n",
    }
  })
}

test "a path that leaves the delivery is refused, though it leads to a sound file" with scenarios {
  with_tool(() => {
    deliver(["g/1.tif"], batch: "gazette")
    write_file("2.tif", "page ../2.tif")
    rows = read_file("m.csv") else panic("deliver wrote it")
    write_file("m.csv", rows + "gazette,../2.tif,13,9739b6ef\n")
    refused = run_command("{each_command()} --damage 30% --risk 10%")
    expect refused is CommandResult { exit_code: 2, stdout: "", .. }
    expect refused.stderr.starts_with("spotcheck: bad manifest: line 3: the path must be like")
  })
}

pub fn line_break_refusal(line: Int) -> CommandResult {
  CommandResult {
    exit_code: 2,
    stderr: "spotcheck: bad manifest: line {line}: a cell has a line break: look for a stray quote\n",
  }
}

test "ditto marks are refused at the first row that has one, and hide no missing file"
    with scenarios {
  with_tool(() => {
    for path in ["g/1.tif", "g/2.tif"] { write_file("d/{path}", "page {path}") }
    in_notes = """
      batch,path,size,crc32,note
      gazette,g/1.tif,12,352def6b,faded
      gazette,g/2.tif,12,728d95bb,"
      gazette,g/3.tif,12,4fedbc0b,"

      """
    in_batches = """
      batch,path,size,crc32
      gazette,g/1.tif,12,352def6b

      ",g/2.tif,12,728d95bb
      ",g/3.tif,12,4fedbc0b

      """
    (rows, line) = each((in_notes, 3), (in_batches.replace("\n", "\r\n"), 4))
    write_file("m.csv", rows)
    expect run_command("{each_command()} --damage 30% --risk 10%") == line_break_refusal(line)
  })
}

test "a quoted note on one line is read, even a ditto mark" with scenarios {
  with_tool(() => {
    for path in ["g/1.tif", "g/2.tif"] { write_file("d/{path}", "page {path}") }
    rows = [
      "batch,path,size,crc32,note",
      `gazette,g/1.tif,12,352def6b,"faded, torn"`,
      `gazette,g/2.tif,12,728d95bb,""""`,
      `gazette,g/3.tif,12,4fedbc0b,""""`,
    ]
    write_file("m.csv", rows.join("\r\n") + "\r\n")
    expect run_command("check m.csv d --damage 30% --risk 10% --seed 2027") == CommandResult {
      exit_code: 1,
      stdout: """
        Seed: 2027
        A batch with 30% or more of its files damaged is accepted at most 10% of the time.

        REJECTED gazette (3 files): 1 file failed on name or size
          1 file failed in g/
            g/3.tif: missing
          Follow-up reads, which aren't part of the odds: 0 of 2 failed

        Batches: 0 accepted, 1 rejected
        Unlisted names: 0
        Files read: 0 for samples, 2 for follow-up
        After a repair, check a rejected batch with its full manifest and a new seed.

        """,
    }
  })
}
