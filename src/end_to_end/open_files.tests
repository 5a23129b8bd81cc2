// What the program does when too many files are open.
import system { At, FileAccess, OpenFile, OpenMode }
import server/scenarios { CommandResult, read_file, run_command, write_file }
import ../main
import ./helpers {
  allow_one, deliver, deliver_three_batches, deliver_with_some_damage, pages, repair_advice,
  run_check, terms,
}
import ./resend_list { list_of_three_batches, older_list }

port Refusal {
  is_due() -> Bool
}

// Lets so many file operations through, and then has one refused. Below 0, it has none refused.
shared type Countdown { to_pass: Int = -1 }

Countdown is Refusal {
  fn is_due(edit self) -> Bool {
    @to_pass -= 1
    @to_pass == -1
  }
}

with Refusal = Countdown {}

// A machine that can refuse any operation that opens, lists, looks at or reads a file. It leaves
// out `stat_file`, since an `io.Reader` does without that if it fails, and doesn't tell us.
type ShortOfFiles {}

ShortOfFiles is Fs {
  fn list(self, at: At) -> Fs.list {
    if Refusal.is_due() { :failed(:too_many) } else { Fs.list(at) }
  }

  fn stat_path(self, at: At) -> Fs.stat_path {
    if Refusal.is_due() { :failed(:too_many) } else { Fs.stat_path(at) }
  }

  forward begin, read, write, list_with_stat, prefetch, mkdir, mkdir_above, rename, remove
}

ShortOfFiles is Disk {
  fn open(self, at: At, mode: OpenMode, access: FileAccess) -> Disk.open {
    if Refusal.is_due() { :failed(:too_many) } else { Disk.open(at, mode, access) }
  }

  fn size(self, file: OpenFile) -> Disk.size {
    if Refusal.is_due() { :failed(:too_many) } else { Disk.size(file) }
  }

  fn read_at_yielding(self, file: OpenFile, at: Int, edit into: [u8]) -> Disk.read_at_yielding {
    if Refusal.is_due() { :failed(:too_many) } else { Disk.read_at_yielding(file, at, edit into) }
  }

  forward open_like,
    open_to_change,
    open_above,
    save_target,
    draft,
    draft_in_turn,
    draft_like,
    create_to_replace,
    publish,
    copy_range,
    read_at,
    write_at,
    sync,
    sync_yielding,
    resize,
    reserve,
    truncate_and_reopen,
    stat_file,
    lock,
    is_locked,
    sync_parent,
    unlink,
    keep_open,
    free_space,
    close,
    real_path
}

fn with_tool_short_of_files(scene: fn()) {
  scenarios.run(() => with Fs, Disk = ShortOfFiles {} { main.main() }, autostart: false, scene)
}

// Checks with one operation refused. Returns false if the run ended before it came to that one.
fn stops_at_refusal(command: Str, usual: CommandResult, to_pass: Int) -> Bool {
  Refusal.to_pass = to_pass
  checked = run_command(command)
  if Refusal.to_pass >= 0 {
    expect checked == usual
    return false
  }

  expect checked.exit_code == 2
  expect checked.stderr
    == "spotcheck: too many files are open: try a lower --jobs, or a higher limit (ulimit -n)\n"

  // It has printed nothing, or else all that comes before one of the batches.
  rest = usual.stdout.strip_prefix(checked.stdout) else ""
  expect ["Seed: ", "ACCEPTED ", "REJECTED "].any(start => rest.starts_with(start))
  true
}

test "whichever operation finds too many files open, the check stops with a start of its report"
    with scenarios {
  with_tool_short_of_files(() => {
    // Every step has work to do, and the unlisted names include a folder and the manifest itself.
    deliver_three_batches()
    write_file("d/a/extra/1", "")
    write_file("d/m.csv", read_file("m.csv") else panic("deliver wrote it"))
    command = "check d/m.csv d {terms} {each("", "--jobs 1")}"
    usual = run_command(command)
    expect usual.stdout.ends_with(
      "Unlisted names: 1\nFiles read: 3 for samples, 2 for follow-up\n{repair_advice}"
    )

    var to_pass = 0
    while stops_at_refusal(command, usual, to_pass) { to_pass += 1 }
    expect to_pass > 0
  })
}

type Operations = Int where 0 <= it <= 100

test "a refusal in one batch gives no false verdict to those that are read beside it" (
  to_pass: Operations,
) with scenarios {
  with_tool_short_of_files(() => {
    deliver(pages("a", 1, 4) + pages("b", 1, 4) + pages("c", 1, 4))
    usual = run_check()
    simulate(only: [], () => {
      _ = stops_at_refusal("check m.csv d {terms}", usual, to_pass)
    })
  })
}

test "no allowance covers too many open files, in a sample or an accepted batch's follow-up"
    with scenarios {
  with_tool_short_of_files(() => {
    deliver_with_some_damage()
    command = "check m.csv d {terms} {allow_one} {each("", "--jobs 1")}"
    usual = run_command(command)
    var to_pass = 0
    while stops_at_refusal(command, usual, to_pass) { to_pass += 1 }
    expect to_pass > 0
  })
}

test "whichever operation finds too many files open, the list is saved or the older one stays"
    with scenarios {
  with_tool_short_of_files(() => {
    deliver_three_batches()
    options = each("", "--jobs 1")
    usual = run_check(options)
    advice = "too many files are open: try a lower --jobs, or a higher limit (ulimit -n)\n"
    var to_pass = 0
    loop {
      write_file("again.csv", older_list)
      Refusal.to_pass = to_pass
      checked = run_check("{options} --resend again.csv")
      if checked.exit_code == 2 {
        expect checked.stderr == "spotcheck: {advice}"
          or checked.stderr == "spotcheck: can't save the list: \"again.csv\": {advice}"
        expect usual.stdout.starts_with(checked.stdout) and read_file("again.csv") == older_list
      } else {
        expect checked == usual and read_file("again.csv") == list_of_three_batches
      }

      if Refusal.to_pass >= 0 { break }
      to_pass += 1
    }

    expect to_pass > 0
  })
}

test "plan and select, which have no --jobs, name the manifest that they couldn't open"
    with scenarios {
  with_tool_short_of_files(() => {
    deliver(["a/1"])
    Refusal.to_pass = 0
    expect run_command("{each("plan", "select --seed 1")} m.csv --damage 1% --risk 5%")
      == CommandResult { exit_code: 2, stderr: "spotcheck: \"m.csv\": too many files are open\n" }
  })
}
