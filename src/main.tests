// These tests run the real main on a simulated machine.
import crc
import file_details
import sim
import system { At, FileAccess, OpenFile, OpenMode }
import server/scenarios {
  CommandResult, check_all_or_nothing, check_concurrent, main_host, read_file, remove_file,
  run_command, set_disk_fault, start_command, wait, write_file,
}

fn with_tool(scene: fn()) { scenarios.run(main, autostart: false, scene) }

// The paths of a batch's pages, such as a/reel1/1.tif.
fn pages(batch: Str, reels: Int, pages_each: Int) -> List<Text> {
  var paths = List<Text>()
  for reel in 1..=reels {
    for page in 1..=pages_each { paths.push("{batch}/reel{reel}/{page}.tif") }
  }

  paths
}

// Adds sound files to the delivery d, and their rows to the manifest m.csv. Unless a batch is
// given, each file belongs to the one that its top folder names.
fn deliver(paths: [Text], batch: Str? = none) {
  var rows = read_file("m.csv") else "batch,path,size,crc32\n"
  for path in paths {
    scan = scan_of(path)
    write_file("d/{path}", scan)
    names = "{csv_cell(batch else path.cut('/').0)},{csv_cell(path)}"
    rows.add("{names},{scan.size},{crc.crc32(0, scan).hex(8)}\n")
  }

  write_file("m.csv", rows)
}

fn csv_cell(name: Str) -> Text {
  if name.has(',') or name.has('"') { "\"{name.replace("\"", "\"\"")}\"" } else { name }
}

// What a sound file holds.
fn scan_of(path: Str) -> Text { "page {path}" }

// Changes a file's bytes, but not its size.
fn damage(path: Str) { write_file("d/{path}", "Page {path}") }

fn repair(path: Str) { write_file("d/{path}", scan_of(path)) }

// Of 20 files, these terms sample 5.
const terms = "--damage 50% --risk 2% --seed 1"

fn selected(options: Str = "") -> List<Text> {
  run_command("select m.csv {terms} {options}").stdout
    .lines()[1..]
    .map(row => "{row.cut_last(',').1 else ""}")
}

const repair_advice =
  "After a repair, check a rejected batch with its full manifest and a new seed.\n"

fn run_check(options: Str = "") -> CommandResult { run_command("check m.csv d {terms} {options}") }

test "plan prints each batch's sample size" with scenarios {
  with_tool(() => {
    deliver(pages("a", 2, 10) + pages("b", 1, 1))
    expect run_command("plan m.csv --damage 10% --risk 5%") == CommandResult {
      stdout: "a: sample 16 of 20 files\nb: sample 1 of 1 file\nIn all: sample 17 of 21 files\n",
    }
  })
}

test "select lists each sample, and a stricter one begins with the same files" with scenarios {
  with_tool(() => {
    deliver(pages("a", 1, 6))
    expect run_command("select m.csv --damage 50% --risk 20% --seed 1")
      == CommandResult { stdout: "batch,path\na,a/reel1/2.tif\na,a/reel1/5.tif\n" }
    expect run_command("select m.csv --damage 50% --risk 5% --seed 1")
      == CommandResult { stdout: "batch,path\na,a/reel1/2.tif\na,a/reel1/5.tif\na,a/reel1/6.tif\n" }
  })
}

test "select gives a name exactly, for another program to read" with scenarios {
  with_tool(() => {
    name = "\"a, \"\"b\"\"\tc\""
    write_file("m.csv", "batch,path,size,crc32\n{name},{name},1,00000000\n")
    expect run_command("select m.csv {terms}")
      == CommandResult { stdout: "batch,path\n{name},{name}\n" }
  })
}

test "bad terms and bad manifests exit with 2" with scenarios {
  with_tool(() => {
    deliver(["a/1"])
    bad_terms = each("--damage 1%", "--damage 0.01 --risk 5%", "--damage 1% --risk 100%")
    expect run_command("plan m.csv {bad_terms}") is CommandResult { exit_code: 2, stdout: "", .. }
    expect run_command("plan x.csv --damage 1% --risk 5%")
      == CommandResult { exit_code: 2, stderr: "spotcheck: \"x.csv\": no such file or folder\n" }

    write_file("m.csv", "batch,path,size,crc32\na,1,big,00000000\n")
    expect run_command("plan m.csv --damage 1% --risk 5%") == CommandResult {
      exit_code: 2,
      stderr: "spotcheck: bad manifest: line 2: the size must be a number of bytes\n",
    }
  })
}

test "a sound delivery is accepted" with scenarios {
  with_tool(() => {
    deliver(pages("a", 2, 10) + pages("b", 1, 1))
    expect run_check(each("", "--jobs 1")) == CommandResult {
      stdout: """
        Seed: 1
        A batch with 50% or more of its files damaged is accepted at most 2% of the time.

        ACCEPTED a (20 files): the sample of 5 passed
        ACCEPTED b (1 file): the sample of 1 passed

        Batches: 2 accepted, 0 rejected
        Unlisted names: 0
        Files read: 6 for samples, 0 for follow-up

        """,
    }
  })
}

test "a damaged file rejects its batch exactly when it was selected" with scenarios {
  with_tool(() => {
    paths = pages("a", 2, 10)
    deliver(paths + pages("b", 1, 1))
    path = paths[each(0..20)]
    damage(path)
    checked = run_check()
    expect checked.stdout.contains("ACCEPTED b")
    if selected().find(path) is some(position) {
      expect checked.exit_code == 1
      expect checked.stdout.contains(
        "sample of 5 failed at read {position + 1}\n  {path}: CRC-32 is"
      )
      expect checked.stdout.contains("Files read: {position + 2} for samples")
    } else {
      expect checked.exit_code == 0
    }
  })
}

test "a sampled file that can't be read is a failure, and isn't replaced" with scenarios {
  with_tool(() => {
    deliver(pages("a", 2, 10))
    path = selected()[2]
    main_host().run_function(() => file_details.chmod(system.any_path("d/{path}"), 0))
    checked = run_check()
    expect checked.exit_code == 1
    expect checked.stdout.contains("failed at read 3\n  {path}: can't be read: access is denied\n")
  })
}

test "any wrong name or size rejects its batch, with no sample read" with scenarios {
  with_tool(() => {
    deliver(pages("a", 2, 10) + pages("b", 1, 1))
    remove_file("d/a/reel2/4.tif")
    write_file("d/a/reel2/2.tif", "")
    write_file("d/a/reel1/10.tif", "too long for this very page")
    checked = run_check()
    expect checked.exit_code == 1
    expect checked.stdout.ends_with("""
      REJECTED a (20 files): 3 files failed on name or size
        1 file failed in a/reel1/
          a/reel1/10.tif: size is 27, not 19
        2 files failed in a/reel2/
          a/reel2/2.tif: size is 0, not 18
          a/reel2/4.tif: missing
        Follow-up reads, which aren't part of the odds: 0 of 17 failed
      ACCEPTED b (1 file): the sample of 1 passed

      Batches: 1 accepted, 1 rejected
      Unlisted names: 0
      Files read: 1 for samples, 17 for follow-up
      After a repair, check a rejected batch with its full manifest and a new seed.

      """)
  })
}

test "a folder that wasn't delivered is missing, even on a disk that ignores case" with scenarios {
  with_tool(() => {
    main_host().edit_disk(disk => { disk.ignores_case = true })
    write_file("d/reel/1", "x")
    write_file("m.csv", "batch,path,size,crc32\na,reel/1,1,8cdc1683\nb,REEL/1,1,8cdc1683\n")
    checked = run_check()
    expect checked.stdout.contains("ACCEPTED a") and checked.stdout.contains("REEL/1: missing")
    expect checked.exit_code == 1
  })
}

// In a listing, this character stands for the byte E9, which isn't UTF-8.
const stand_in = "\u{10fee9}"

test "a listed path names the file that has its very bytes, and no other" with scenarios {
  with_tool(() => {
    path = each("a/~", "~/a", "~/~/~").replace("~", stand_in)
    write_file("m.csv", "batch,path,size,crc32\nb,{path},1,8cdc1683\n")
    if each(true, false) {
      write_file("d/{system.decode_file_name(path)}", "x")
      expect run_check().exit_code == 0
    } else {
      write_file("d/{path}", "x")
      checked = run_check()
      expect checked.exit_code == 1 and checked.stdout.contains(": missing\nUNLISTED")
    }
  })
}

test "an unlisted name rejects no batch, exits with 3, and can't forge a line" with scenarios {
  with_tool(() => {
    deliver(["a/1"])
    write_file("d/m.csv", read_file("m.csv") else panic("deliver wrote it"))
    expect run_command("check d/m.csv d {terms}").exit_code == 0

    write_file("d/a/x\nACCEPTED b", "")
    checked = run_command("check d/m.csv d {terms}")
    expect checked.exit_code == 3
    expect checked.stdout.contains(
      "1 passed\nUNLISTED a/x\u{fffd}ACCEPTED b\n\nBatches: 1 accepted"
    )
  })
}

test "a name in a folder that can't be listed isn't confirmed, and rejects its batch"
    with scenarios {
  with_tool(() => {
    deliver(["a/b/1"])
    main_host().run_function(() => file_details.chmod("d/a", 0o100))
    checked = run_check()
    expect checked.exit_code == 1
    expect checked.stdout.contains(
      "a/b/1: can't be read: access is denied\nUNSEARCHED a/: can't be read: access is denied\n"
    )
  })
}

// Batch a is sound, b has a damaged file, and c has one of the wrong size. Every file is sampled.
fn deliver_three_batches() {
  deliver(pages("a", 1, 2) + pages("b", 1, 2) + pages("c", 1, 2))
  damage("b/reel1/1.tif")  // The seed draws this first.
  write_file("d/c/reel1/1.tif", "")
}

test "batches that are read side by side give the same report as one at a time" with scenarios {
  with_tool(() => {
    deliver_three_batches()
    in_turn = run_check("--jobs 1")
    expect in_turn.exit_code == 1 and in_turn.stdout.ends_with("""
      Batches: 1 accepted, 2 rejected
      Unlisted names: 0
      Files read: 3 for samples, 2 for follow-up
      After a repair, check a rejected batch with its full manifest and a new seed.

      """)
    simulate(only: [], () => { expect run_check() == in_turn })
  })
}

test "whichever file operation fails, no bad batch is accepted" with scenarios {
  with_tool(() => {
    deliver_three_batches()
    passed_first = each(0..=120)
    main_host().edit_disk(disk => { disk.failing_calls = [passed_first] })
    checked = run_check()
    if checked.stdout.contains("Batches:") {
      expect checked.exit_code == 1
      expect checked.stdout.contains("REJECTED b") and checked.stdout.contains("REJECTED c")
    } else {
      expect checked.exit_code == 2 and not checked.stdout.contains("ACCEPTED")
    }

    // The last case is past the end of the run, so no operation was left out.
    if passed_first == 120 {
      main_host().edit_disk(disk => { expect disk.failing_calls.size == 1 })
    }
  })
}

port Refusal {
  is_due() -> Bool
}

// Lets so many file operations through, and then has one refused. Below 0, it has none refused.
shared type Countdown { to_pass: Int = -1 }

Countdown is Refusal {
  fn is_due(edit self) -> Bool {
    @to_pass -= 1
    @to_pass == -1
  }
}

with Refusal = Countdown {}

// A machine that can refuse any operation that opens, lists, looks at or reads a file. It leaves
// out `stat_file`, since an `io.Reader` does without that if it fails, and doesn't tell us.
type ShortOfFiles {}

ShortOfFiles is Fs {
  fn list(self, at: At) -> Fs.list {
    if Refusal.is_due() { :failed(:too_many) } else { Fs.list(at) }
  }

  fn stat_path(self, at: At) -> Fs.stat_path {
    if Refusal.is_due() { :failed(:too_many) } else { Fs.stat_path(at) }
  }

  forward begin, read, write, list_with_stat, prefetch, mkdir, mkdir_above, rename, remove
}

ShortOfFiles is Disk {
  fn open(self, at: At, mode: OpenMode, access: FileAccess) -> Disk.open {
    if Refusal.is_due() { :failed(:too_many) } else { Disk.open(at, mode, access) }
  }

  fn size(self, file: OpenFile) -> Disk.size {
    if Refusal.is_due() { :failed(:too_many) } else { Disk.size(file) }
  }

  fn read_at_yielding(self, file: OpenFile, at: Int, edit into: [u8]) -> Disk.read_at_yielding {
    if Refusal.is_due() { :failed(:too_many) } else { Disk.read_at_yielding(file, at, edit into) }
  }

  forward open_like,
    open_to_change,
    open_above,
    save_target,
    draft,
    draft_in_turn,
    draft_like,
    create_to_replace,
    publish,
    copy_range,
    read_at,
    write_at,
    sync,
    sync_yielding,
    resize,
    reserve,
    truncate_and_reopen,
    stat_file,
    lock,
    is_locked,
    sync_parent,
    unlink,
    keep_open,
    free_space,
    close,
    real_path
}

fn with_tool_short_of_files(scene: fn()) {
  scenarios.run(() => with Fs, Disk = ShortOfFiles {} { main() }, autostart: false, scene)
}

// Checks with one operation refused. Returns false if the run ended before it came to that one.
fn stops_at_refusal(command: Str, usual: CommandResult, to_pass: Int) -> Bool {
  Refusal.to_pass = to_pass
  checked = run_command(command)
  if Refusal.to_pass >= 0 {
    expect checked == usual
    return false
  }

  expect checked.exit_code == 2
  expect checked.stderr
    == "spotcheck: too many files are open: try a lower --jobs, or a higher limit (ulimit -n)\n"

  // It has printed nothing, or else all that comes before one of the batches.
  rest = usual.stdout.strip_prefix(checked.stdout) else ""
  expect ["Seed: ", "ACCEPTED ", "REJECTED "].any(start => rest.starts_with(start))
  true
}

test "whichever operation finds too many files open, the check stops with a start of its report"
    with scenarios {
  with_tool_short_of_files(() => {
    // Every step has work to do, and the unlisted names include a folder and the manifest itself.
    deliver_three_batches()
    write_file("d/a/extra/1", "")
    write_file("d/m.csv", read_file("m.csv") else panic("deliver wrote it"))
    command = "check d/m.csv d {terms} {each("", "--jobs 1")}"
    usual = run_command(command)
    expect usual.stdout.ends_with(
      "Unlisted names: 1\nFiles read: 3 for samples, 2 for follow-up\n{repair_advice}"
    )

    var to_pass = 0
    while stops_at_refusal(command, usual, to_pass) { to_pass += 1 }
    expect to_pass > 0
  })
}

type Operations = Int where 0 <= it <= 100

test "a refusal in one batch gives no false verdict to those that are read beside it" (
  to_pass: Operations,
) with scenarios {
  with_tool_short_of_files(() => {
    deliver(pages("a", 1, 4) + pages("b", 1, 4) + pages("c", 1, 4))
    usual = run_check()
    simulate(only: [], () => {
      _ = stops_at_refusal("check m.csv d {terms}", usual, to_pass)
    })
  })
}

test "plan and select, which have no --jobs, name the manifest that they couldn't open"
    with scenarios {
  with_tool_short_of_files(() => {
    deliver(["a/1"])
    Refusal.to_pass = 0
    expect run_command("{each("plan", "select --seed 1")} m.csv --damage 1% --risk 5%")
      == CommandResult { exit_code: 2, stderr: "spotcheck: \"m.csv\": too many files are open\n" }
  })
}

test "a delivery that isn't there gets no verdict" with scenarios {
  with_tool(() => {
    deliver(["a/1"])
    expect run_command("check m.csv x {terms}")
      == CommandResult { exit_code: 2, stderr: "spotcheck: \"x\": no such file or folder\n" }
  })
}

// Four reels of 25 pages, of which the second is ruined.
fn deliver_with_ruined_reel() {
  deliver(pages("a", 4, 25))
  for page in 1..=25 { damage("a/reel2/{page}.tif") }
}

test "follow-up reads find a ruined folder" with scenarios {
  with_tool(() => {
    deliver_with_ruined_reel()
    expect run_check().stdout.contains("""
        Follow-up reads, which aren't part of the odds: 24 of 48 failed
          CLUSTER in a/reel2/: 24 of 24 failed there, 0 of 24 failed elsewhere
          24 files failed in a/reel2/
      """)
  })
}

test "damage that's everywhere is no cluster, and no file is read twice" with scenarios {
  with_tool(() => {
    paths = pages("a", 4, 10)
    deliver(paths)
    for path in paths { damage(path) }
    printed = run_check().stdout
    expect printed.count("No clear cluster in") == 4 and not printed.contains("CLUSTER")
    expect paths.all(path => printed.count("{path}: CRC-32") == 1)
    expect printed.ends_with("Files read: 1 for samples, 39 for follow-up\n{repair_advice}")
    expect run_check("--folders 1").stdout
      .contains("Not followed up: 3 more folders with a failure")
    expect run_check("--folders 3").stdout.contains("Not followed up: 1 more folder with a failure")
  })
}

test "a follow-up reads 30 files in each of 10 folders, unless it's told otherwise" with scenarios {
  with_tool(() => {
    paths = pages("a", 12, 40)
    deliver(paths)
    for path in paths { damage(path) }

    // The survey reads 30 files, or the sample's 6 if that's more.
    expect run_check().stdout
      .ends_with("for samples, {30 + 10 * 30} for follow-up\n{repair_advice}")
    expect run_check("--follow-up 4 --folders 2").stdout
      .ends_with("for samples, {6 + 2 * 4} for follow-up\n{repair_advice}")
  })
}

test "follow-up reads change no verdict and no odds" with scenarios {
  with_tool(() => {
    deliver_with_ruined_reel()
    seed = each(1..=16)
    command = "check m.csv d --damage 50% --risk 20% --seed {seed} --follow-up"
    without = run_command("{command} 0")
    thorough = run_command("{command} {each(1, 1000)}")
    (verdicts, _) = without.stdout.cut_text("\nBatches:")
    expect thorough.exit_code == without.exit_code and thorough.stdout.starts_with(verdicts)
    ending = "0 for follow-up\n{if without.exit_code == 1 { repair_advice } else { "" }}"
    expect thorough.stdout.contains(without.stdout[verdicts.size..].trim_suffix(ending))
    expect without.stdout.ends_with(", {ending}")
  })
}

// Checks a delivery of the one file a/1 again and again, and rewrites that file one file operation
// later each time. Returns what went wrong with it, or "accepted", leaving out repeats in a row.
fn outcomes_of_rewriting(contents: Str) -> List<Text> {
  var outcomes = List<Text>()
  for operation in 1..100 {
    repair("a/1")
    (checked, rewritten) = sim.pause_at_file_operation(
      operation,
      1m,
      () => run_check(),
      _ => {
        wait(1s)
        write_file("d/a/1", contents)
      },
    )

    (_, fault) = checked.stdout.cut_text("a/1: ")
    expect checked.exit_code == if fault is none { 0 } else { 1 }
    outcomes.push((fault else "accepted").cut('\n').0)
    if rewritten is none { break }
  }

  outcomes.dedup()
  outcomes
}

test "a file that changes while it's read is a failure" with scenarios {
  with_tool(() => {
    deliver(["a/1"])
    changed = "can't be read: it has changed since it was read"

    // These bytes are the same as the old ones, so only the change itself can fail the file.
    expect outcomes_of_rewriting("page a/1") == ["accepted", changed, "accepted"]
    expect outcomes_of_rewriting("page a/1 and more") == ["size is 17, not 8", changed, "accepted"]
    expect outcomes_of_rewriting("a") == ["size is 1, not 8", changed, "accepted"]
  })
}

// This could end a line and forge the next, or move a terminal's cursor, or reverse the text. A
// manifest can't have a CR or an LF in a name, so it has a form feed and a vertical tab.
const forgery = "\u{c}\u{b}ACCEPTED\u{1b}[A\u{202e}"
const forgery_with_line_break = "\r\nACCEPTED\u{1b}[A\u{202e}"
const shown = "\u{fffd}\u{fffd}ACCEPTED\u{fffd}[A\u{fffd}"

test "no name can forge a line, wherever it's printed" with scenarios {
  with_tool(() => {
    // Each ~ stands for the forgery. The checksum is that of "x".
    rows = """
      batch,path,size,crc32
      "a~","a~/sound~",1,8cdc1683
      "b~","b~/damaged~",1,8cdc1683
      "c~","c~/damaged~",1,8cdc1683
      "c~","c~/folder~",1,8cdc1683
      "c~","file~/below~",1,8cdc1683
      "c~","missing~",1,8cdc1683
      """
    write_file("m.csv", rows.replace("~", forgery))
    write_file("d/a~/sound~".replace("~", forgery), "x")
    for path in ["b~/damaged~", "c~/damaged~", "c~/folder~/inside", "file~"] {
      write_file("d/{path.replace("~", forgery)}", "y")
    }

    write_file("d/unlisted{forgery_with_line_break}", "y")
    seed = "1{forgery_with_line_break}"
    expect run_command("check m.csv d --damage 1% --risk 5% --seed '{seed}'") == CommandResult {
      exit_code: 1,
      stdout: """
        Seed: 1~
        A batch with 1% or more of its files damaged is accepted at most 5% of the time.

        ACCEPTED a~ (1 file): the sample of 1 passed
        REJECTED b~ (1 file): the sample of 1 failed at read 1
          b~/damaged~: CRC-32 is fbdb2615, not 8cdc1683
        REJECTED c~ (4 files): 3 files failed on name or size
          1 file failed in ./
            missing~: missing
          1 file failed in c~/
            c~/folder~: not a regular file
          1 file failed in file~/
            file~/below~: can't be read: it isn't a folder
          Follow-up reads, which aren't part of the odds: 1 of 1 failed
            Nothing to compare for c~/: 1 of 1 failed there, 0 of 0 failed elsewhere
            1 file failed in c~/
              c~/damaged~: CRC-32 is fbdb2615, not 8cdc1683
        UNLISTED unlisted~
        UNSEARCHED file~/: can't be read: it isn't a folder

        Batches: 1 accepted, 2 rejected
        Unlisted names: 1
        Files read: 2 for samples, 1 for follow-up
        After a repair, check a rejected batch with its full manifest and a new seed.

        """.replace("~", shown),
    }

    expect run_command("plan m.csv --damage 1% --risk 5%").stdout
      == """
        a~: sample 1 of 1 file
        b~: sample 1 of 1 file
        c~: sample 4 of 4 files
        In all: sample 6 of 6 files

        """.replace("~", shown)
  })
}

test "the risk is for each batch, and isn't shared among them" with scenarios {
  with_tool(() => {
    deliver(pages("courier", 2, 3) + pages("gazette", 2, 3))
    command = "check m.csv d --damage 30% --risk 10% --seed 2027 --jobs 1"
    expect run_command(command) == CommandResult {
      stdout: """
        Seed: 2027
        A batch with 30% or more of its files damaged is accepted at most 10% of the time.

        ACCEPTED courier (6 files): the sample of 4 passed
        ACCEPTED gazette (6 files): the sample of 4 passed

        Batches: 2 accepted, 0 rejected
        Unlisted names: 0
        Files read: 8 for samples, 0 for follow-up

        """,
    }
  })
}

test "one failure rejects a batch" with scenarios {
  with_tool(() => {
    deliver(pages("courier", 2, 3) + pages("gazette", 2, 3))
    damage("gazette/reel2/1.tif")
    command = "check m.csv d --damage 0% --risk 0% --seed 2027 --follow-up 0"
    expect run_command(command) == CommandResult {
      exit_code: 1,
      stdout: """
        Seed: 2027
        A batch with any of its files damaged is accepted at most 0% of the time.

        ACCEPTED courier (6 files): the sample of 6 passed
        REJECTED gazette (6 files): the sample of 6 failed at read 4
          gazette/reel2/1.tif: CRC-32 is d969cb0a, not 27bf3570

        Batches: 1 accepted, 1 rejected
        Unlisted names: 0
        Files read: 10 for samples, 0 for follow-up
        After a repair, check a rejected batch with its full manifest and a new seed.

        """,
    }
  })
}

test "wrong sizes don't steer the follow-up" with scenarios {
  with_tool(() => {
    deliver(pages("courier", 2, 3))
    for page in 1..=2 { write_file("d/courier/reel2/{page}.tif", "c\n") }
    command = "check m.csv d --damage 30% --risk 10% --seed 2027"
    expect run_command(command) == CommandResult {
      exit_code: 1,
      stdout: """
        Seed: 2027
        A batch with 30% or more of its files damaged is accepted at most 10% of the time.

        REJECTED courier (6 files): 2 files failed on name or size
          2 files failed in courier/reel2/
            courier/reel2/1.tif: size is 2, not 24
            courier/reel2/2.tif: size is 2, not 24
          Follow-up reads, which aren't part of the odds: 0 of 4 failed

        Batches: 0 accepted, 1 rejected
        Unlisted names: 0
        Files read: 0 for samples, 4 for follow-up
        After a repair, check a rejected batch with its full manifest and a new seed.

        """,
    }
  })
}

test "an unlisted name beside a batch's files doesn't reject it" with scenarios {
  with_tool(() => {
    deliver(pages("courier", 1, 3))
    write_file("d/courier/reel1/Thumbs.db", "x")
    command = "check m.csv d --damage 50% --risk 10% --seed 2027"
    expect run_command(command) == CommandResult {
      exit_code: 3,
      stdout: """
        Seed: 2027
        A batch with 50% or more of its files damaged is accepted at most 10% of the time.

        ACCEPTED courier (3 files): the sample of 2 passed
        UNLISTED courier/reel1/Thumbs.db

        Batches: 1 accepted, 0 rejected
        Unlisted names: 1
        Files read: 2 for samples, 0 for follow-up

        """,
    }
  })
}

test "a file below a folder that can't be listed rejects only its own batch" with scenarios {
  with_tool(() => {
    write_file(
      "m.csv",
      """
        batch,path,size,crc32
        courier,courier/1.tif,2,ddeaa107
        gazette,gazette/reel1/left/1.tif,2,f6c7f2c4
        """,
    )
    write_file("d/courier/1.tif", "a\n")
    write_file("d/gazette/reel1", "not a folder\n")
    command = "check m.csv d --damage 1% --risk 5% --seed 2027"
    expect run_command(command) == CommandResult {
      exit_code: 1,
      stdout: """
        Seed: 2027
        A batch with 1% or more of its files damaged is accepted at most 5% of the time.

        ACCEPTED courier (1 file): the sample of 1 passed
        REJECTED gazette (1 file): 1 file failed on name or size
          1 file failed in gazette/reel1/left/
            gazette/reel1/left/1.tif: can't be read: it isn't a folder
        UNSEARCHED gazette/reel1/: can't be read: it isn't a folder

        Batches: 1 accepted, 1 rejected
        Unlisted names: 0
        Files read: 1 for samples, 0 for follow-up
        After a repair, check a rejected batch with its full manifest and a new seed.

        """,
    }
  })
}

test "select keeps a name that a spreadsheet would run" with scenarios {
  with_tool(() => {
    write_file(
      "m.csv",
      "batch,path,size,crc32\ncourier,=1+1,2,ddeaa107\ncourier,2.tif,2,f6c7f2c4\n",
    )
    expect run_command("select m.csv --damage 0% --risk 0% --seed 2027")
      == CommandResult { stdout: "batch,path\ncourier,=1+1\ncourier,2.tif\n" }
  })
}

const tolerant = "--damage 30% --risk 10% --tolerate 10% --supplier-risk 10%"

test "with a tolerance, plan prints each batch's allowance" with scenarios {
  with_tool(() => {
    deliver(pages("courier", 1, 5) + pages("gazette", 2, 5))
    deliver(pages("herald", 1, 19) + pages("mercury", 6, 7))
    expect run_command("plan m.csv {tolerant}") == CommandResult {
      stdout: """
        courier: sample 3 of 5 files, allow 0 to fail
        gazette: sample 8 of 10 files, allow 1 to fail
        herald: sample 9 of 19 files, allow 1 to fail
        mercury: sample 14 of 42 files, allow 2 to fail
        In all: sample 34 of 76 files

        """,
    }
  })
}

test "with a tolerance, select lists the whole sample" with scenarios {
  with_tool(() => {
    deliver(pages("gazette", 2, 5))
    expect run_command("select m.csv {tolerant} --seed 2027") == CommandResult {
      stdout: """
        batch,path
        gazette,gazette/reel1/1.tif
        gazette,gazette/reel2/3.tif
        gazette,gazette/reel1/3.tif
        gazette,gazette/reel2/1.tif
        gazette,gazette/reel2/5.tif
        gazette,gazette/reel1/5.tif
        gazette,gazette/reel2/4.tif
        gazette,gazette/reel2/2.tif

        """,
    }
  })
}

test "a failed file in an accepted batch exits with 4, even with an unlisted name" with scenarios {
  with_tool(() => {
    deliver(pages("courier", 2, 5) + pages("gazette", 2, 5))
    damage("courier/reel1/3.tif")
    damage("gazette/reel2/4.tif")
    write_file("d/courier/reel1/Thumbs.db", "x")
    expect run_command("check m.csv d {tolerant} --seed 2027 --follow-up 0") == CommandResult {
      exit_code: 4,
      stdout: """
        Seed: 2027
        A batch with 30% or more of its files damaged is accepted at most 10% of the time.
        With the right names and sizes, one with 10% or less is rejected at most 10% of the time.

        ACCEPTED courier (10 files): 0 of 7 failed, and the sample of 8 allows 1
        ACCEPTED gazette (10 files): 1 of 8 failed, and the sample of 8 allows 1
          gazette/reel2/4.tif: CRC-32 is 1189447a, not ef5fba00
        UNLISTED courier/reel1/Thumbs.db

        Batches: 2 accepted, 0 rejected
        Failed files in accepted batches: 1
        Unlisted names: 1
        Files read: 15 for samples, 0 for follow-up

        """,
    }
  })
}

test "failures over the allowance reject a batch, and all of them steer the follow-up"
    with scenarios {
  with_tool(() => {
    deliver(pages("herald", 3, 10))
    for (reel, page) in [(1, 4), (2, 4), (2, 5)] { damage("herald/reel{reel}/{page}.tif") }
    expect run_command("check m.csv d {tolerant} --seed 2027 --follow-up 2 --folders 1")
      == CommandResult {
        exit_code: 1,
        stdout: """
          Seed: 2027
          A batch with 30% or more of its files damaged is accepted at most 10% of the time.
          With the right names and sizes, one with 10% or less is rejected at most 10% of the time.

          REJECTED herald (30 files): 3 of 4 failed, and the sample of 14 allows 2
            herald/reel1/4.tif: CRC-32 is 72b4b729, not 7051bbb1
            herald/reel2/4.tif: CRC-32 is 435cadb4, not 41b9a12c
            herald/reel2/5.tif: CRC-32 is 7e3c8404, not 7cd9889c
            Follow-up reads, which aren't part of the odds: 0 of 16 failed
              No clear cluster in herald/reel2/: 0 of 7 failed there, 0 of 9 failed elsewhere
              Not followed up: 1 more folder with a failure (see --folders)

          Batches: 0 accepted, 1 rejected
          Failed files in accepted batches: 0
          Unlisted names: 0
          Files read: 4 for samples, 16 for follow-up
          After a repair, check a rejected batch with its full manifest and a new seed.

          """,
      }
  })
}

test "an accepted batch with a failure is followed up, and its verdict stands" with scenarios {
  with_tool(() => {
    deliver(pages("mercury", 5, 8))
    for page in 1..=8 { damage("mercury/reel1/{page}.tif") }
    expect run_command("check m.csv d {tolerant} --seed 2027") == CommandResult {
      exit_code: 4,
      stdout: """
        Seed: 2027
        A batch with 30% or more of its files damaged is accepted at most 10% of the time.
        With the right names and sizes, one with 10% or less is rejected at most 10% of the time.

        ACCEPTED mercury (40 files): 2 of 17 failed, and the sample of 18 allows 3
          mercury/reel1/4.tif: CRC-32 is 8cd93b90, not 720fc5ea
          mercury/reel1/8.tif: CRC-32 is 4929d691, not b7ff28eb
          Follow-up reads, which aren't part of the odds: 6 of 23 failed
            CLUSTER in mercury/reel1/: 6 of 6 failed there, 0 of 17 failed elsewhere
            6 files failed in mercury/reel1/
              mercury/reel1/1.tif: CRC-32 is 4439b4e0, not baef4a9a
              mercury/reel1/2.tif: CRC-32 is 0399ce30, not fd4f304a
              mercury/reel1/3.tif: CRC-32 is 3ef9e780, not c02f19fa
              mercury/reel1/5.tif: CRC-32 is b1b91220, not 4f6fec5a
              mercury/reel1/6.tif: CRC-32 is f61968f0, not 08cf968a
              mercury/reel1/7.tif: CRC-32 is cb794140, not 35afbf3a

        Batches: 1 accepted, 0 rejected
        Failed files in accepted batches: 8
        Unlisted names: 0
        Files read: 17 for samples, 23 for follow-up

        """,
    }
  })
}

test "no allowance covers a missing file" with scenarios {
  with_tool(() => {
    deliver(pages("courier", 2, 5) + pages("gazette", 2, 5))
    remove_file("d/gazette/reel1/4.tif")
    expect run_command("check m.csv d {tolerant} --seed 2027") == CommandResult {
      exit_code: 1,
      stdout: """
        Seed: 2027
        A batch with 30% or more of its files damaged is accepted at most 10% of the time.
        With the right names and sizes, one with 10% or less is rejected at most 10% of the time.

        ACCEPTED courier (10 files): 0 of 7 failed, and the sample of 8 allows 1
        REJECTED gazette (10 files): 1 file failed on name or size
          1 file failed in gazette/reel1/
            gazette/reel1/4.tif: missing
          Follow-up reads, which aren't part of the odds: 0 of 9 failed

        Batches: 1 accepted, 1 rejected
        Failed files in accepted batches: 0
        Unlisted names: 0
        Files read: 7 for samples, 9 for follow-up
        After a repair, check a rejected batch with its full manifest and a new seed.

        """,
    }
  })
}

// The options that come after `--damage 30% --risk 10%`, and what's wrong with them.
const bad_tolerances: List<(Text, Text)> = [
  ("--tolerate 30% --supplier-risk 10%", "--tolerate must be below --damage"),
  ("--tolerate 31% --supplier-risk 10%", "--tolerate must be below --damage"),
  ("--tolerate 10%", "--supplier-risk is needed"),
  ("--supplier-risk 10%", "--tolerate is needed"),
  ("--tolerate 0.1 --supplier-risk 10%", "--tolerate must be from 0% to 100%"),
  ("--tolerate 10% --supplier-risk 5", "--supplier-risk must be from 0% to 100%"),
  ("--tolerate 10% --supplier-risk 100%", "--supplier-risk: must be below 100%"),
]

fn each_command() -> Str {
  each("plan m.csv", "select m.csv --seed 2027", "check m.csv d --seed 2027")
}

test "a bad tolerance is refused, and the option at fault is named" with scenarios {
  with_tool(() => {
    deliver(pages("courier", 1, 5))
    (options, message) = bad_tolerances[each(0..bad_tolerances.size)]
    refused = run_command("{each_command()} --damage 30% --risk 10% {options}")
    expect refused is CommandResult { exit_code: 2, stdout: "", .. }
    expect refused.stderr.contains(message)
  })
}

test "rates that are too close print nothing, and name the first batch that they're too close for"
    with scenarios {
  with_tool(() => {
    deliver(pages("courier", 1, 5) + pages("mercury", 6, 10) + pages("herald", 7, 10))
    expect run_command("{each_command()} --damage 90% --risk 5% --tolerate 85% --supplier-risk 0%")
      == CommandResult {
        exit_code: 2,
        stderr: "spotcheck: the rates are too close: batch mercury would need an allowance over 50\n",
      }
  })
}

// With `terms`, these sample 4 of 4 files or 8 of 20, and allow one to fail.
const allow_one = "--tolerate 25% --supplier-risk 70%"

test "a file that can't be read uses up the allowance, and isn't replaced" with scenarios {
  with_tool(() => {
    deliver(pages("a", 2, 10))
    sample = selected(allow_one)
    main_host().run_function(() => file_details.chmod(system.any_path("d/{sample[1]}"), 0))
    unreadable = "and the sample of 8 allows 1\n  {sample[1]}: can't be read: access is denied\n"
    accepted = run_check(allow_one)
    expect accepted.exit_code == 4
    expect accepted.stdout.contains("ACCEPTED a (20 files): 1 of 8 failed, {unreadable}")

    damage(sample[7])
    rejected = run_check(allow_one)
    expect rejected.exit_code == 1
    expect rejected.stdout.contains(
      "REJECTED a (20 files): 2 of 8 failed, {unreadable}  {sample[7]}: CRC-32"
    )
  })
}

test "with a tolerance and no failed file, the exit codes are as without it" with scenarios {
  with_tool(() => {
    deliver(pages("a", 2, 10))
    damage(selected(allow_one)[7])  // The verdict is settled before this is read.
    checked = run_check(allow_one)
    expect checked.exit_code == 0
    expect checked.stdout.ends_with("""
      Failed files in accepted batches: 0
      Unlisted names: 0
      Files read: 7 for samples, 0 for follow-up

      """)

    write_file("d/extra", "")
    expect run_check(allow_one).exit_code == 3
  })
}

// Batches a and c are accepted with one failure each, and b is rejected. Only a has files left for
// its follow-up, which finds one more.
fn deliver_with_some_damage() {
  deliver(pages("a", 2, 10) + pages("b", 1, 4) + pages("c", 1, 4))
  sample = selected(allow_one)
  for position in [0, 8, 9, 12] { damage(sample[position]) }
  damage(pages("a", 2, 10).filter(path => not sample.has(path))[0])
}

test "failed files are counted over the accepted batches alone, and a rejection exits with 1"
    with scenarios {
  with_tool(() => {
    deliver_with_some_damage()
    in_turn = run_check("{allow_one} --jobs 1")
    expect in_turn.exit_code == 1 and in_turn.stdout.contains("""
      Batches: 2 accepted, 1 rejected
      Failed files in accepted batches: 3

      """)
    simulate(only: [], () => { expect run_check(allow_one) == in_turn })
  })
}

test "no allowance covers too many open files, in a sample or an accepted batch's follow-up"
    with scenarios {
  with_tool_short_of_files(() => {
    deliver_with_some_damage()
    command = "check m.csv d {terms} {allow_one} {each("", "--jobs 1")}"
    usual = run_command(command)
    var to_pass = 0
    while stops_at_refusal(command, usual, to_pass) { to_pass += 1 }
    expect to_pass > 0
  })
}

test "no name can forge a line under an accepted batch, or when the rates are too close"
    with scenarios {
  with_tool(() => {
    var rows = "batch,path,size,crc32\n"
    for page in 0..60 {
      rows.add("\"a{forgery}\",\"{page}{forgery}\",1,8cdc1683\n")
      write_file("d/{page}{forgery}", if page == 0 { "y" } else { "x" })
    }

    write_file("m.csv", rows)
    command = "check m.csv d --risk 0% --supplier-risk 0% --seed 1"
    expect run_command("{command} --damage 3% --tolerate 2%").stdout.contains("""
      ACCEPTED a{shown} (60 files): 1 of 60 failed, and the sample of 60 allows 1
        0{shown}: CRC-32 is fbdb2615, not 8cdc1683

      """)
    expect run_command("{command} --damage 90% --tolerate 85%").stderr
      .contains(`batch "a\x0c\x0bACCEPTED\x1b[A\xe2\x80\xae" would need`)
  })
}

const list_header = "batch,path,size,crc32,problem\n"

// This is longer than the lists that replace it.
const older_list = list_header + "old,old/0.tif,1,00000000,missing\n".repeat(12)

test "the list has the failed files, and what comes back can be checked against it" with scenarios {
  with_tool(() => {
    deliver(pages("herald", 2, 3) + pages("courier", 2, 3) + pages("gazette", 2, 3))
    for path in ["herald/reel1/1.tif", "gazette/reel2/2.tif", "gazette/reel2/3.tif"] {
      damage(path)
    }

    write_file("d/herald/reel1/3.tif", "page")
    remove_file("d/herald/reel2/1.tif")
    expect run_command("check m.csv d --damage 30% --risk 10% --seed 2027 --resend again.csv")
      == CommandResult {
        exit_code: 1,
        stdout: """
          Seed: 2027
          A batch with 30% or more of its files damaged is accepted at most 10% of the time.

          REJECTED herald (6 files): 2 files failed on name or size
            1 file failed in herald/reel1/
              herald/reel1/3.tif: size is 4, not 23
            1 file failed in herald/reel2/
              herald/reel2/1.tif: missing
            Follow-up reads, which aren't part of the odds: 1 of 4 failed
              No clear cluster in herald/reel1/: 1 of 2 failed there, 0 of 2 failed elsewhere
              1 file failed in herald/reel1/
                herald/reel1/1.tif: CRC-32 is ba543859, not b8b134c1
          ACCEPTED courier (6 files): the sample of 4 passed
          REJECTED gazette (6 files): the sample of 4 failed at read 2
            gazette/reel2/3.tif: CRC-32 is a3a9986a, not 5d7f6610
            Follow-up reads, which aren't part of the odds: 1 of 4 failed
              No clear cluster in gazette/reel2/: 1 of 2 failed there, 0 of 2 failed elsewhere
              1 file failed in gazette/reel2/
                gazette/reel2/2.tif: CRC-32 is 9ec9b1da, not 601f4fa0

          Batches: 1 accepted, 2 rejected
          Unlisted names: 0
          Files read: 6 for samples, 8 for follow-up
          After a repair, check a rejected batch with its full manifest and a new seed.

          """,
      }

    expect read_file("again.csv") == """
      batch,path,size,crc32,problem
      herald,herald/reel1/1.tif,23,b8b134c1,"CRC-32 is ba543859, not b8b134c1"
      herald,herald/reel1/3.tif,23,c27167a1,"size is 4, not 23"
      herald,herald/reel2/1.tif,23,89592e5c,missing
      gazette,gazette/reel2/2.tif,24,601f4fa0,"CRC-32 is 9ec9b1da, not 601f4fa0"
      gazette,gazette/reel2/3.tif,24,5d7f6610,"CRC-32 is a3a9986a, not 5d7f6610"

      """

    expect run_command("select again.csv --damage 0% --risk 0% --seed 2027") == CommandResult {
      stdout: """
        batch,path
        herald,herald/reel2/1.tif
        herald,herald/reel1/1.tif
        herald,herald/reel1/3.tif
        gazette,gazette/reel2/3.tif
        gazette,gazette/reel2/2.tif

        """,
    }

    for path in [
      "gazette/reel2/2.tif", "gazette/reel2/3.tif", "herald/reel1/1.tif", "herald/reel1/3.tif",
      "herald/reel2/1.tif",
    ] {
      write_file("back/{path}", scan_of(path))
    }

    expect run_command("check again.csv back --damage 0% --risk 0% --seed 2027") == CommandResult {
      stdout: """
        Seed: 2027
        A batch with any of its files damaged is accepted at most 0% of the time.

        ACCEPTED herald (3 files): the sample of 3 passed
        ACCEPTED gazette (2 files): the sample of 2 passed

        Batches: 2 accepted, 0 rejected
        Unlisted names: 0
        Files read: 5 for samples, 0 for follow-up

        """,
    }
  })
}

test "an accepted batch's failures replace an older list, with their names quoted" with scenarios {
  with_tool(() => {
    paths = List.filled_by(20, at => "écho/reel {1 + at / 10}, a/{at % 10}.tif")
    deliver(paths, batch: `Écho, "soir"`)
    for page in [4, 6] { damage("écho/reel 2, a/{page}.tif") }
    write_file("lists/again.csv", older_list)
    options = "--damage 30% --risk 10% --tolerate 10% --supplier-risk 20% --seed 2027"
    expect run_command("check m.csv d {options} --resend lists/again.csv") == CommandResult {
      exit_code: 4,
      stdout: """
        Seed: 2027
        A batch with 30% or more of its files damaged is accepted at most 10% of the time.
        With the right names and sizes, one with 10% or less is rejected at most 20% of the time.

        ACCEPTED Écho, "soir" (20 files): 1 of 12 failed, and the sample of 13 allows 2
          écho/reel 2, a/6.tif: CRC-32 is abc628f9, not 24139848
          Follow-up reads, which aren't part of the odds: 1 of 8 failed
            No clear cluster in écho/reel 2, a/: 1 of 3 failed there, 0 of 5 failed elsewhere
            1 file failed in écho/reel 2, a/
              écho/reel 2, a/4.tif: CRC-32 is d1067b99, not 5ed3cb28

        Batches: 1 accepted, 0 rejected
        Failed files in accepted batches: 2
        Unlisted names: 0
        Files read: 12 for samples, 8 for follow-up

        """,
    }

    expect read_file("lists/again.csv") == """
      batch,path,size,crc32,problem
      "Écho, ""soir""\","écho/reel 2, a/4.tif",26,5ed3cb28,"CRC-32 is d1067b99, not 5ed3cb28"
      "Écho, ""soir""\","écho/reel 2, a/6.tif",26,24139848,"CRC-32 is abc628f9, not 24139848"

      """

    expect run_command("select lists/again.csv --damage 0% --risk 0% --seed 2027")
      == CommandResult {
        stdout: """
          batch,path
          "Écho, ""soir""\","écho/reel 2, a/6.tif"
          "Écho, ""soir""\","écho/reel 2, a/4.tif"

          """,
      }
  })
}

test "if nothing failed, the list has its first line alone, even with an unlisted name"
    with scenarios {
  with_tool(() => {
    deliver(["courier/1.tif", "courier/2.tif", "courier/3.tif"])
    write_file("d/courier/Thumbs.db", "x")
    write_file("again.csv", older_list)
    expect run_command("check m.csv d --damage 30% --risk 10% --seed 2027 --resend again.csv")
      == CommandResult {
        exit_code: 3,
        stdout: """
          Seed: 2027
          A batch with 30% or more of its files damaged is accepted at most 10% of the time.

          ACCEPTED courier (3 files): the sample of 3 passed
          UNLISTED courier/Thumbs.db

          Batches: 1 accepted, 0 rejected
          Unlisted names: 1
          Files read: 3 for samples, 0 for follow-up

          """,
      }

    expect read_file("again.csv") == list_header
    expect run_command("plan again.csv --damage 0% --risk 0%")
      == CommandResult { exit_code: 2, stderr: "spotcheck: bad manifest: it lists no files\n" }
  })
}

test "a list whose folder doesn't exist is refused before any of the report" with scenarios {
  with_tool(() => {
    deliver(["courier/1.tif", "courier/2.tif", "courier/3.tif"])
    damage("courier/2.tif")
    expect run_command(
      "check m.csv d --damage 30% --risk 10% --seed 2027 --resend nowhere/again.csv"
    )
      == CommandResult {
        exit_code: 2,
        stderr: "spotcheck: can't save the list: \"nowhere/again.csv\": no such file or folder\n",
      }
  })
}

test "a list in the delivery is refused before any of the report" with scenarios {
  with_tool(() => {
    deliver(["a/1"])
    file = each("d/again.csv", "d/a/1")
    expect run_check("--resend {file}") == CommandResult {
      exit_code: 2,
      stderr: "spotcheck: can't save the list: \"{file}\" is in the delivery, which a check never changes\n",
    }

    expect read_file("d/again.csv") is none and read_file("d/a/1") == scan_of("a/1")
  })
}

const list_of_three_batches = list_header
  + "b,b/reel1/1.tif,18,413bcbbe,\"CRC-32 is 1c7d738e, not 413bcbbe\"\n"
  + "c,c/reel1/1.tif,18,9cad123b,\"size is 0, not 18\"\n"

fn every_file() -> Map<Text, List<u8>> {
  var files = Map<Text, List<u8>>()
  main_host().edit_disk(disk => { files = copy disk.files })
  files
}

test "a check that stops for another reason changes no file" with scenarios {
  with_tool(() => {
    deliver(pages("mercury", 6, 10))
    write_file("bad.csv", "batch,path,size,crc32\na,1,big,00000000\n")
    write_file("again.csv", older_list)
    arguments = each(
      "bad.csv d {terms}",
      "absent.csv d {terms}",
      "m.csv absent {terms}",
      "m.csv d --damage 1% --risk 5%",
      "m.csv d --damage 90% --risk 5% --tolerate 85% --supplier-risk 0% --seed 1",
    )
    before = every_file()
    stopped = run_command("check {arguments} --resend {each("again.csv", "new.csv")}")
    expect stopped.exit_code == 2 and stopped == run_command("check {arguments}")
    expect every_file() == before
  })
}

test "a disk that's too full for the list leaves the older one, after the whole report"
    with scenarios {
  with_tool(() => {
    deliver_three_batches()
    write_file("again.csv", older_list)
    main_host().edit_disk(disk => { disk.free_bytes = 10 })
    before = every_file()
    expect run_check("--resend again.csv") == CommandResult {
      exit_code: 2,
      stdout: run_check().stdout,
      stderr: "spotcheck: can't save the list: \"again.csv\": the disk is full\n",
    }

    expect every_file() == before
  })
}

test "whichever operation finds too many files open, the list is saved or the older one stays"
    with scenarios {
  with_tool_short_of_files(() => {
    deliver_three_batches()
    options = each("", "--jobs 1")
    usual = run_check(options)
    advice = "too many files are open: try a lower --jobs, or a higher limit (ulimit -n)\n"
    var to_pass = 0
    loop {
      write_file("again.csv", older_list)
      Refusal.to_pass = to_pass
      checked = run_check("{options} --resend again.csv")
      if checked.exit_code == 2 {
        expect checked.stderr == "spotcheck: {advice}"
          or checked.stderr == "spotcheck: can't save the list: \"again.csv\": {advice}"
        expect usual.stdout.starts_with(checked.stdout) and read_file("again.csv") == older_list
      } else {
        expect checked == usual and read_file("again.csv") == list_of_three_batches
      }

      if Refusal.to_pass >= 0 { break }
      to_pass += 1
    }

    expect to_pass > 0
  })
}

// A disk error in the delivery rightly gives a third list, so the next test has the disk's errors.
test "a kill or a power cut leaves the older list or the whole new one" with scenarios {
  with_tool(() => {
    deliver(["a/1"])
    write_file("again.csv", older_list)
    check_all_or_nothing("check m.csv d {terms} --resend again.csv", except: [:error])
  })
}

// Makes the list as staff did, by picking the failed files out of a report and cutting their rows
// from m.csv. No name may need quotes.
fn list_by_hand(printed: Str) -> Text {
  manifest_rows = (read_file("m.csv") else panic("deliver wrote it")).lines().map(row => "{row}")
  var list = copy list_header
  for batch_report in printed.replace("\nACCEPTED ", "\nREJECTED ").split_text("\nREJECTED ") {
    var picked = List<(Text, Text)>()
    for line in batch_report.lines() {
      (path, some(problem)) = line.trim_start().cut_text(": ") else continue
      row = manifest_rows.first_where(row => row.split(',').get(1) == path) else continue
      picked.push(
        (path, if problem.has(',') { "{row},\"{problem}\"\n" } else { "{row},{problem}\n" })
      )
    }

    for (_, row) in picked.sorted() { list.add(row) }
  }

  list
}

test "whichever file operation fails, the list agrees with the report or the check exits with 2"
    with scenarios {
  with_tool(() => {
    deliver_three_batches()
    write_file("again.csv", older_list)
    passed_first = each(0..=200)
    main_host().edit_disk(disk => { disk.failing_calls = [passed_first] })
    checked = run_check("--resend again.csv")
    main_host().edit_disk(disk => {
      // The last case is past the end of the run, so no operation was left out.
      if passed_first == 200 { expect disk.failing_calls.size == 1 }
      disk.failing_calls = []
    })

    saved = read_file("again.csv")
    if checked.exit_code != 2 {
      expect checked.exit_code == 1 and saved == list_by_hand(checked.stdout)
    } else if checked.stdout.contains("Batches:") {
      // The new list is in place if it was only the last sync that failed.
      expect checked.stderr.starts_with("spotcheck: can't save the list: \"again.csv\"")
      expect saved == older_list or saved == list_of_three_batches
    } else {
      expect saved == older_list
    }
  })
}

test "two checks that save to one file leave one whole list" with scenarios {
  with_tool(() => {
    deliver(["a/1"])
    write_file("other.csv", "batch,path,size,crc32\nb,b/1,1,00000000\n")
    check_concurrent(
      "check m.csv d {terms} --resend again.csv",
      "check other.csv d {terms} --resend again.csv",
    )
  })
}

test "batches that are read side by side give the list in the report's order" with scenarios {
  with_tool(() => {
    deliver_three_batches()
    usual = run_check()
    simulate(only: [], () => {
      expect run_check("--resend again.csv") == usual
      expect read_file("again.csv") == list_of_three_batches
    })
  })
}

test "a second round's list takes a new name" with scenarios {
  with_tool(() => {
    deliver_three_batches()
    _ = run_check("--resend again.csv")
    write_file("back/b/reel1/1.tif", scan_of("b/reel1/1.tif"))
    expect run_command("check again.csv back {terms} --resend again.csv")
      == CommandResult { exit_code: 2, stderr: manifest_refusal("again.csv") }
    expect run_command("check again.csv back {terms} --resend again2.csv").exit_code == 1
    expect read_file("again.csv") == list_of_three_batches
    expect read_file("again2.csv") == list_header + "c,c/reel1/1.tif,18,9cad123b,missing\n"
  })
}

type Damage = sound | altered | resized | lost
type Deliveries = List<Damage> where 1 <= it.size <= 40
type Few = Int where 0 <= it <= 4

// A folder's files and its subfolder's lie apart in the report, and among each other in the list.
const odd_folders: List<Text> = ["", "3/", "3-a/", "3/2/"]

fn deliver_in_states(states: [Damage], has_wrong_names: Bool) {
  paths =
    List.filled_by(states.size, at => "{["b", "a", "b"][at % 3]}/{odd_folders[at % 4]}{at}.tif")
  deliver(paths)
  write_file("d/a/unlisted.tif", "")
  for at, state in states {
    match state {
      :sound => {}
      :altered => damage(paths[at])
      :resized => if has_wrong_names { write_file("d/{paths[at]}", "") }
      :lost => if has_wrong_names { remove_file("d/{paths[at]}") }
    }
  }
}

test "the list is what staff would pick out of the report, which it doesn't change" (
  states: Deliveries,
  has_wrong_names: Bool,
  is_tolerant: Bool,
  follow_up: Few,
) with scenarios {
  with_tool(() => {
    deliver_in_states(states, has_wrong_names)
    options = "--follow-up {follow_up} {if is_tolerant { allow_one } else { "" }}"
    var expected = every_file()
    usual = run_check(options)
    expect usual.exit_code != 2 and every_file() == expected

    expect run_check("{options} --resend again.csv") == usual
    expected["again.csv"] = list_by_hand(usual.stdout).into_bytes()
    expect every_file() == expected
  })
}

fn line_break_refusal(line: Int) -> CommandResult {
  CommandResult {
    exit_code: 2,
    stderr: "spotcheck: bad manifest: line {line}: a cell has a line break: look for a stray quote\n",
  }
}

const odd_pieces: List<Text> = [
  "x",
  ",",
  "\"",
  "\n",
  "\r",
  " ",
  "=",
  "\u{feff}",
  "\u{1b}",
  "é",
  stand_in,
]

type Piece = Int where 0 <= it <= 10
type OddName = List<Piece> where 1 <= it.size <= 5

test "any name reads back from the list as it was in the manifest, unless it has a line break" (
  batch: OddName,
  path: OddName,
) with scenarios {
  with_tool(() => {
    cells = [batch, path].map(name => name.map(at => odd_pieces[at].replace("\"", "\"\"")).join(""))
    write_file("m.csv", "batch,path,size,crc32\n\"{cells[0]}\",\"{cells[1]}\",1,00000000\n")
    write_file("d/unlisted", "")
    checked = run_check("--resend again.csv")
    if cells.any(cell => cell.has('\n') or cell.has('\r')) {
      expect checked == line_break_refusal(2) and read_file("again.csv") is none
      return
    }

    expect checked.exit_code == 1
    selection = run_command("select m.csv {terms}")
    expect run_command("select again.csv {terms}") == selection
    names = selection.stdout.trim_prefix("batch,path\n").trim_suffix("\n")
    expect read_file("again.csv") == "{list_header}{names},1,00000000,missing\n"
  })
}

test "ditto marks are refused at the first row that has one, and hide no missing file"
    with scenarios {
  with_tool(() => {
    for path in ["g/1.tif", "g/2.tif"] { write_file("d/{path}", "page {path}") }
    in_notes = """
      batch,path,size,crc32,note
      gazette,g/1.tif,12,352def6b,faded
      gazette,g/2.tif,12,728d95bb,"
      gazette,g/3.tif,12,4fedbc0b,"

      """
    in_batches = """
      batch,path,size,crc32
      gazette,g/1.tif,12,352def6b

      ",g/2.tif,12,728d95bb
      ",g/3.tif,12,4fedbc0b

      """
    (rows, line) = each((in_notes, 3), (in_batches.replace("\n", "\r\n"), 4))
    write_file("m.csv", rows)
    expect run_command("{each_command()} --damage 30% --risk 10%") == line_break_refusal(line)
  })
}

test "a quoted note on one line is read, even a ditto mark" with scenarios {
  with_tool(() => {
    for path in ["g/1.tif", "g/2.tif"] { write_file("d/{path}", "page {path}") }
    rows = [
      "batch,path,size,crc32,note",
      `gazette,g/1.tif,12,352def6b,"faded, torn"`,
      `gazette,g/2.tif,12,728d95bb,""""`,
      `gazette,g/3.tif,12,4fedbc0b,""""`,
    ]
    write_file("m.csv", rows.join("\r\n") + "\r\n")
    expect run_command("check m.csv d --damage 30% --risk 10% --seed 2027") == CommandResult {
      exit_code: 1,
      stdout: """
        Seed: 2027
        A batch with 30% or more of its files damaged is accepted at most 10% of the time.

        REJECTED gazette (3 files): 1 file failed on name or size
          1 file failed in g/
            g/3.tif: missing
          Follow-up reads, which aren't part of the odds: 0 of 2 failed

        Batches: 0 accepted, 1 rejected
        Unlisted names: 0
        Files read: 0 for samples, 2 for follow-up
        After a repair, check a rejected batch with its full manifest and a new seed.

        """,
    }
  })
}

test "a rejection advises a new seed, since the old one would accept a false repair"
    with scenarios {
  with_tool(() => {
    paths = pages("a", 2, 10)
    deliver(paths)
    for path in paths { damage(path) }
    rejected = run_check("--follow-up 4 --folders 0 --resend again.csv")
    expect rejected.stdout.ends_with("Files read: 1 for samples, 5 for follow-up\n{repair_advice}")

    // Only the 6 files on the list are mended, and 14 are left damaged.
    list = read_file("again.csv") else panic("the check saved it")
    for path in paths.filter(path => list.contains(path)) { repair(path) }
    expect run_check().exit_code == 0
    expect run_command("check m.csv d --damage 50% --risk 2% --seed 2").exit_code == 1
  })
}

test "a report ends with the advice on repairs exactly when it rejects a batch" (
  states: Deliveries,
  has_wrong_names: Bool,
  is_tolerant: Bool,
) with scenarios {
  with_tool(() => {
    deliver_in_states(states, has_wrong_names)
    printed = run_check(if is_tolerant { allow_one } else { "" }).stdout
    (_, last_lines) = printed.cut_text("\nFiles read: ")
    expect last_lines?.cut('\n').1
      == if printed.contains("\nREJECTED ") { repair_advice } else { "" }
  })
}

// The paths of a newspaper's pages, such as g/reel1/issue1/1.tif.
fn issues_in(folder: Str, issues: Int, pages_each: Int) -> List<Text> {
  List.filled_by(issues * pages_each, at => {
    "{folder}/issue{1 + at / pages_each}/{1 + at % pages_each}.tif"
  })
}

test "a ruined reel is named, though its pages lie in small issue folders" with scenarios {
  with_tool(() => {
    for reel in 1..=3 { deliver(issues_in("g/reel{reel}", 3, 2), batch: "gazette") }
    for path in issues_in("g/reel2", 3, 2) { damage(path) }
    command = "check m.csv d --damage 30% --risk 10% --follow-up 12 --seed 2045"
    expect run_command(command) == CommandResult {
      exit_code: 1,
      stdout: """
        Seed: 2045
        A batch with 30% or more of its files damaged is accepted at most 10% of the time.

        REJECTED gazette (18 files): the sample of 5 failed at read 1
          g/reel2/issue3/2.tif: CRC-32 is 9c04f6c5, not 2c2ab819
          Follow-up reads, which aren't part of the odds: 3 of 13 failed
            CLUSTER below g/reel2/: 2 of 2 failed there, 0 of 10 failed elsewhere
            No clear cluster in g/reel2/issue3/: 1 of 1 failed there, 1 of 11 failed elsewhere
            No clear cluster in g/reel2/issue1/: 2 of 2 failed there, 1 of 11 failed elsewhere
            2 files failed in g/reel2/issue1/
              g/reel2/issue1/1.tif: CRC-32 is 4c3b9d3c, not fc15d3e0
              g/reel2/issue1/2.tif: CRC-32 is 0b9be7ec, not bbb5a930
            1 file failed in g/reel2/issue3/
              g/reel2/issue3/1.tif: CRC-32 is dba48c15, not 6b8ac2c9

        Batches: 0 accepted, 1 rejected
        Unlisted names: 0
        Files read: 1 for samples, 13 for follow-up
        After a repair, check a rejected batch with its full manifest and a new seed.

        """,
    }
  })
}

test "a higher folder that's no cluster gets no line" with scenarios {
  with_tool(() => {
    for reel in 1..=4 { deliver(issues_in("g/reel{reel}", 3, 3), batch: "gazette") }
    for page in ["issue1/1", "issue2/3", "issue3/2"] { damage("g/reel2/{page}.tif") }
    command = "check m.csv d {tolerant} --follow-up 12 --folders 0 --seed 2048"
    expect run_command(command) == CommandResult {
      exit_code: 4,
      stdout: """
        Seed: 2048
        A batch with 30% or more of its files damaged is accepted at most 10% of the time.
        With the right names and sizes, one with 10% or less is rejected at most 10% of the time.

        ACCEPTED gazette (36 files): 1 of 13 failed, and the sample of 14 allows 2
          g/reel2/issue2/3.tif: CRC-32 is 0713d4c1, not b73d9a1d
          Follow-up reads, which aren't part of the odds: 2 of 14 failed
            Not followed up: 3 more folders with a failure (see --folders)
            1 file failed in g/reel2/issue1/
              g/reel2/issue1/1.tif: CRC-32 is 4c3b9d3c, not fc15d3e0
            1 file failed in g/reel2/issue3/
              g/reel2/issue3/2.tif: CRC-32 is 9c04f6c5, not 2c2ab819

        Batches: 1 accepted, 0 rejected
        Failed files in accepted batches: 3
        Unlisted names: 0
        Files read: 13 for samples, 14 for follow-up

        """,
    }
  })
}

test "one cluster may lie below another, and --folders limits neither" with scenarios {
  with_tool(() => {
    for reel in ["am/reel1", "am/reel2", "pm/reel1", "pm/reel2"] {
      deliver(issues_in("{reel}/tif", 2, 4), batch: "gazette")
    }

    deliver(["pm/reel1/tif/target.tif"], batch: "gazette")
    for path in issues_in("pm/reel1/tif", 2, 4) + ["pm/reel1/tif/target.tif"] { damage(path) }
    command = "check m.csv d --damage 30% --risk 10% --folders 0 --seed 2027"
    expect run_command(command) == CommandResult {
      exit_code: 1,
      stdout: """
        Seed: 2027
        A batch with 30% or more of its files damaged is accepted at most 10% of the time.

        REJECTED gazette (33 files): the sample of 6 failed at read 1
          pm/reel1/tif/issue2/4.tif: CRC-32 is d33c75ff, not 32e40dfb
          Follow-up reads, which aren't part of the odds: 7 of 30 failed
            CLUSTER below pm/: 7 of 14 failed there, 0 of 16 failed elsewhere
            CLUSTER below pm/reel1/tif/: 7 of 7 failed there, 0 of 23 failed elsewhere
            Not followed up: 3 more folders with a failure (see --folders)
            1 file failed in pm/reel1/tif/
              pm/reel1/tif/target.tif: CRC-32 is 0e395892, not 3886fb32
            3 files failed in pm/reel1/tif/issue1/
              pm/reel1/tif/issue1/1.tif: CRC-32 is 2a34e012, not cbec9816
              pm/reel1/tif/issue1/3.tif: CRC-32 is 50f4b372, not b12ccb76
              pm/reel1/tif/issue1/4.tif: CRC-32 is e2d46f62, not 030c1766
            3 files failed in pm/reel1/tif/issue2/
              pm/reel1/tif/issue2/1.tif: CRC-32 is 1bdcfa8f, not fa04828b
              pm/reel1/tif/issue2/2.tif: CRC-32 is 5c7c805f, not bda4f85b
              pm/reel1/tif/issue2/3.tif: CRC-32 is 611ca9ef, not 80c4d1eb

        Batches: 0 accepted, 1 rejected
        Unlisted names: 0
        Files read: 1 for samples, 30 for follow-up
        After a repair, check a rejected batch with its full manifest and a new seed.

        """,
    }
  })
}

// How many subfolders each folder has, at each level of a tree.
type Branches = Int where 2 <= it <= 3
type Levels = List<Branches> where 1 <= it.size <= 3

test "a folder that's wholly ruined is named, however far above its pages it lies" (
  levels: Levels,
  ruined_level: Few,
  position: u8,
) with scenarios {
  with_tool(() => {
    var tree: List<List<Text>> = [["a"]]
    for above, branches in levels {
      tree.push(tree[above].flat_map(folder => List.filled_by(branches, at => "{folder}/{at}")))
    }

    candidates = tree[1 + ruined_level % levels.size]
    ruined = candidates[position % candidates.size]
    paths = tree[levels.size].flat_map(folder => List.filled_by(4, at => "{folder}/{at}.tif"))
    below = paths.filter(path => path.starts_with("{ruined}/"))

    // The missing file rejects the batch, and the follow-up then reads all the rest.
    deliver(paths + ["{ruined}/lost.tif"])
    remove_file("d/{ruined}/lost.tif")
    for path in below { damage(path) }
    counts = "{below.size} of {below.size} failed there, 0 of {paths.size - below.size}"
    expect run_check("--follow-up {paths.size}").stdout
      .lines()
      .any(line => line.starts_with("    CLUSTER ") and line.contains(" {ruined}/: {counts} "))
  })
}

fn manifest_refusal(file: Str) -> Text {
  "spotcheck: can't save the list: \"{file}\" is the manifest, which a check never changes\n"
}

test "a list that would replace the manifest is refused before any of the report" with scenarios {
  with_tool(() => {
    deliver(["g/1.tif", "g/2.tif", "g/3.tif"], batch: "gazette")
    damage("g/2.tif")
    expect run_command("check m.csv d --damage 30% --risk 10% --seed 2027 --resend ./m.csv")
      == CommandResult { exit_code: 2, stderr: manifest_refusal("./m.csv") }
    expect run_command("plan m.csv --damage 30% --risk 10%")
      == CommandResult { stdout: "gazette: sample 3 of 3 files\nIn all: sample 3 of 3 files\n" }
  })
}

// Makes a change while the check is held up at the file `slow`, part of the way through its report.
fn run_during(command: Str, slow: Str, change: fn()) -> CommandResult {
  set_disk_fault(:stalled(slow))
  running = start_command(command)
  wait(1s)
  expect running.stdout().starts_with("Seed: ") and not running.stdout().contains("Batches: ")
  main_host().run_function(change)
  set_disk_fault(:ok)
  exit_code = running.wait_for_exit(1m) else panic("nothing holds it up now")
  CommandResult { exit_code, stdout: running.stdout(), stderr: running.stderr() }
}

// The ways in which out/list.csv can come to be the manifest in/m.csv.
type Alias = symlink | hard_link | linked_folder | moved | moved_and_linked | linked_to_new_copy

fn make_alias(alias: Alias) {
  match alias {
    :symlink => file_details.make_symlink("../in/m.csv", "out/list.csv")
    :hard_link => file_details.make_hard_link("in/m.csv", "out/list.csv")
    :linked_folder => {
      file_details.make_symlink("m.csv", "in/list.csv")
      io.remove("out")
      file_details.make_symlink("in", "out")
    }
    :moved => io.rename("in/m.csv", "out/list.csv")
    :moved_and_linked => {
      io.rename("in/m.csv", "out/list.csv")
      file_details.make_symlink("../out/list.csv", "in/m.csv")
    }
    :linked_to_new_copy => {
      io.save("in/m.csv", io.read("in/m.csv"))
      file_details.make_symlink("../in/m.csv", "out/list.csv")
    }
  }
}

test "a check never changes its manifest, however and whenever FILE comes to be it" with scenarios {
  with_tool(() => {
    deliver_three_batches()
    usual = run_check()
    rows = read_file("m.csv") else panic("deliver wrote it")
    write_file("in/m.csv", rows)
    main_host().run_function(() => io.make_folders("out"))
    (alias, is_at_start) = (each(Alias.all), each(true, false))
    manifest = if is_at_start and alias == :moved { "out/list.csv" } else { "in/m.csv" }
    command = "check {manifest} d {terms} --resend out/list.csv"
    checked = if is_at_start {
      main_host().run_function(() => make_alias(alias))
      run_command(command)
    } else {
      run_during(command, "d/c", () => make_alias(alias))
    }

    expect main_host().run_function(() => io.read_text("out/list.csv")) == rows
    expect checked == CommandResult {
      exit_code: 2,
      stdout: if is_at_start { "" } else { usual.stdout },
      stderr: manifest_refusal("out/list.csv"),
    }
  })
}

// What can become of the path in/d.
type Fate = moved | removed | shut | now_a_file | now_a_loop | now_empty | now_leads_to_list

fn befall(fate: Fate) {
  match fate {
    :moved => io.rename("in", "done")
    :removed => io.remove_tree("in")
    :shut => file_details.chmod("in", 0)
    :now_a_file => {
      io.rename("in", "done")
      io.save("in", "")
    }
    :now_a_loop => {
      io.rename("in", "done")
      file_details.make_symlink("in", "in")
    }
    :now_empty => {
      io.rename("in", "done")
      io.make_folders("in/d")
    }
    :now_leads_to_list => {
      io.rename("in/d", "done")
      file_details.make_symlink("../lists", "in/d")
    }
  }
}

// Puts the three batches in in/d, with a copy of the manifest beside them.
fn deliver_in_tray() {
  deliver_three_batches()
  write_file("in/m.csv", read_file("m.csv") else panic("deliver wrote it"))
  write_file("lists/again.csv", older_list)
  main_host().run_function(() => io.rename("d", "in/d"))
}

test "the list is saved, whatever becomes of the delivery's path" with scenarios {
  with_tool(() => {
    deliver_in_tray()
    (manifest, fate) = (each("m.csv", "in/m.csv"), each(Fate.all))
    command = "check {manifest} in/d {terms} --resend lists/again.csv"
    checked = run_during(command, "in/d/c/reel1/2.tif", () => befall(fate))
    expect checked.exit_code == 1 and checked.stderr == ""
    expect read_file("lists/again.csv") == list_by_hand(checked.stdout)
  })
}

test "a check that has begun its report saves the list, whenever the delivery's path stops working"
    with scenarios {
  with_tool(() => {
    deliver_in_tray()
    command = "check in/m.csv in/d {terms} --resend lists/again.csv"
    usual = run_command(command)
    write_file("lists/again.csv", older_list)
    (operation, fate) = (each(1..=150), each(Fate.moved, :now_a_loop))
    (checked, changed) = sim.pause_at_file_operation(
      operation,
      1m,
      () => run_command(command),
      _ => main_host().run_function(() => befall(fate)),
    )

    if checked.stdout.is_empty() {
      expect checked.exit_code == 2 and read_file("lists/again.csv") == older_list
    } else {
      expect checked == usual and read_file("lists/again.csv") == list_of_three_batches
    }

    // The last case is past the end of the run, so no operation was left out.
    if operation == 150 { expect changed is none }
  })
}

test "a FILE that comes to lead into the delivery during a check is refused" with scenarios {
  with_tool(() => {
    deliver_in_tray()
    command = "check m.csv in/d {terms} --resend lists/again.csv"
    (link, target) = each(("lists", "in/d/a"), ("lists/again.csv", "../in/d/a/again.csv"))
    checked = run_during(command, "in/d/c", () => {
      io.rename(system.any_path(link), "aside")
      file_details.make_symlink(system.any_path(target), system.any_path(link))
    })

    expect checked.exit_code == 2
      and checked.stderr.contains(`"lists/again.csv" is in the delivery`)
    expect read_file("in/d/a/again.csv") is none
  })
}

test "a delivery that goes while its manifest is read is named, and FILE isn't" with scenarios {
  with_tool(() => {
    deliver_in_tray()
    set_disk_fault(:stalled("m.csv"))
    running = start_command("check m.csv in/d {terms} --jobs 1 --resend lists/again.csv")
    wait(1s)
    main_host().run_function(() => befall(:moved))
    set_disk_fault(:ok)
    expect running.wait_for_exit(1m) == 2 and running.stdout() == ""
    expect running.stderr() == "spotcheck: \"in/d\": no such file or folder\n"
  })
}

test "a manifest that's moved to FILE and edited during a check isn't replaced" with scenarios {
  with_tool(() => {
    deliver_three_batches()
    checked = run_during("check m.csv d {terms} --resend again.csv", "d/c", () => {
      io.rename("m.csv", "again.csv")
      io.append_lines("again.csv", "e,e/1,1,00000000\n")
    })

    expect checked.exit_code == 2 and checked.stderr == manifest_refusal("again.csv")
    expect read_file("again.csv")?.ends_with("\ne,e/1,1,00000000\n") == true
  })
}
