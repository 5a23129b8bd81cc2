// Where --resend may save its list, and what happens if that or the delivery moves during a check.
import file_details
import io
import sim
import system
import server/scenarios {
  CommandResult, main_host, read_file, run_command, set_disk_fault, start_command, wait, write_file,
}
import ./helpers { damage, deliver, deliver_three_batches, run_check, scan_of, terms, with_tool }
import ./resend_list { list_by_hand, list_header, list_of_three_batches, older_list }

// Makes a change while the check is held up at the file `slow`, part of the way through its report.
fn run_during(command: Str, slow: Str, change: fn()) -> CommandResult {
  set_disk_fault(:stalled(slow))
  running = start_command(command)
  wait(1s)
  expect running.stdout().starts_with("Seed: ") and not running.stdout().contains("Batches: ")
  main_host().run_function(change)
  set_disk_fault(:ok)
  exit_code = running.wait_for_exit(1m) else panic("nothing holds it up now")
  CommandResult { exit_code, stdout: running.stdout(), stderr: running.stderr() }
}

// What can become of the path in/d.
type Fate = moved | removed | shut | now_a_file | now_a_loop | now_empty | now_leads_to_list

fn befall(fate: Fate) {
  match fate {
    :moved => io.rename("in", "done")
    :removed => io.remove_tree("in")
    :shut => file_details.chmod("in", 0)
    :now_a_file => {
      io.rename("in", "done")
      io.save("in", "")
    }
    :now_a_loop => {
      io.rename("in", "done")
      file_details.make_symlink("in", "in")
    }
    :now_empty => {
      io.rename("in", "done")
      io.make_folders("in/d")
    }
    :now_leads_to_list => {
      io.rename("in/d", "done")
      file_details.make_symlink("../lists", "in/d")
    }
  }
}

// Puts the three batches in in/d, with a copy of the manifest beside them.
fn deliver_in_tray() {
  deliver_three_batches()
  write_file("in/m.csv", read_file("m.csv") else panic("deliver wrote it"))
  write_file("lists/again.csv", older_list)
  main_host().run_function(() => io.rename("d", "in/d"))
}

fn manifest_refusal(file: Str) -> Text {
  "spotcheck: can't save the list: \"{file}\" is the manifest, which a check never changes\n"
}

test "a list whose folder doesn't exist is refused before any of the report" with scenarios {
  with_tool(() => {
    deliver(["courier/1.tif", "courier/2.tif", "courier/3.tif"])
    damage("courier/2.tif")
    expect run_command(
      "check m.csv d --damage 30% --risk 10% --seed 2027 --resend nowhere/again.csv"
    )
      == CommandResult {
        exit_code: 2,
        stderr: "spotcheck: can't save the list: \"nowhere/again.csv\": no such file or folder\n",
      }
  })
}

test "a list in the delivery is refused before any of the report" with scenarios {
  with_tool(() => {
    deliver(["a/1"])
    file = each("d/again.csv", "d/a/1")
    expect run_check("--resend {file}") == CommandResult {
      exit_code: 2,
      stderr: "spotcheck: can't save the list: \"{file}\" is in the delivery, which a check never changes\n",
    }

    expect read_file("d/again.csv") is none and read_file("d/a/1") == scan_of("a/1")
  })
}

test "a list beside a manifest in the delivery is refused, however it's spelled" with scenarios {
  with_tool(() => {
    deliver(["g/1.tif", "g/2.tif", "g/3.tif"], batch: "gazette")
    write_file("d/m.csv", read_file("m.csv") else panic("deliver wrote it"))
    command = "check d/m.csv d --damage 50% --risk 10% --seed 2027 --resend d/g/../again.csv"
    refused = run_command(command)
    expect refused is CommandResult { exit_code: 2, stdout: "", .. }
    expect refused.stderr.contains(`"d/g/../again.csv" is in the delivery`)
    expect read_file("d/again.csv") is none
  })
}

test "a FILE that comes to lead into the delivery during a check is refused" with scenarios {
  with_tool(() => {
    deliver_in_tray()
    command = "check m.csv in/d {terms} --resend lists/again.csv"
    (link, target) = each(("lists", "in/d/a"), ("lists/again.csv", "../in/d/a/again.csv"))
    checked = run_during(command, "in/d/c", () => {
      io.rename(system.any_path(link), "aside")
      file_details.make_symlink(system.any_path(target), system.any_path(link))
    })

    expect checked.exit_code == 2
      and checked.stderr.contains(`"lists/again.csv" is in the delivery`)
    expect read_file("in/d/a/again.csv") is none
  })
}

test "a list that would replace the manifest is refused before any of the report" with scenarios {
  with_tool(() => {
    deliver(["g/1.tif", "g/2.tif", "g/3.tif"], batch: "gazette")
    damage("g/2.tif")
    expect run_command("check m.csv d --damage 30% --risk 10% --seed 2027 --resend ./m.csv")
      == CommandResult { exit_code: 2, stderr: manifest_refusal("./m.csv") }
    expect run_command("plan m.csv --damage 30% --risk 10%")
      == CommandResult { stdout: "gazette: sample 3 of 3 files\nIn all: sample 3 of 3 files\n" }
  })
}

test "a second round's list takes a new name" with scenarios {
  with_tool(() => {
    deliver_three_batches()
    _ = run_check("--resend again.csv")
    write_file("back/b/reel1/1.tif", scan_of("b/reel1/1.tif"))
    expect run_command("check again.csv back {terms} --resend again.csv")
      == CommandResult { exit_code: 2, stderr: manifest_refusal("again.csv") }
    expect run_command("check again.csv back {terms} --resend again2.csv").exit_code == 1
    expect read_file("again.csv") == list_of_three_batches
    expect read_file("again2.csv") == list_header + "c,c/reel1/1.tif,18,9cad123b,missing\n"
  })
}

// The ways in which out/list.csv can come to be the manifest in/m.csv.
type Alias = symlink | hard_link | linked_folder | moved | moved_and_linked | linked_to_new_copy

fn make_alias(alias: Alias) {
  match alias {
    :symlink => file_details.make_symlink("../in/m.csv", "out/list.csv")
    :hard_link => file_details.make_hard_link("in/m.csv", "out/list.csv")
    :linked_folder => {
      file_details.make_symlink("m.csv", "in/list.csv")
      io.remove("out")
      file_details.make_symlink("in", "out")
    }
    :moved => io.rename("in/m.csv", "out/list.csv")
    :moved_and_linked => {
      io.rename("in/m.csv", "out/list.csv")
      file_details.make_symlink("../out/list.csv", "in/m.csv")
    }
    :linked_to_new_copy => {
      io.save("in/m.csv", io.read("in/m.csv"))
      file_details.make_symlink("../in/m.csv", "out/list.csv")
    }
  }
}

test "a check never changes its manifest, however and whenever FILE comes to be it" with scenarios {
  with_tool(() => {
    deliver_three_batches()
    usual = run_check()
    rows = read_file("m.csv") else panic("deliver wrote it")
    write_file("in/m.csv", rows)
    main_host().run_function(() => io.make_folders("out"))
    (alias, is_at_start) = (each(Alias.all), each(true, false))
    manifest = if is_at_start and alias == :moved { "out/list.csv" } else { "in/m.csv" }
    command = "check {manifest} d {terms} --resend out/list.csv"
    checked = if is_at_start {
      main_host().run_function(() => make_alias(alias))
      run_command(command)
    } else {
      run_during(command, "d/c", () => make_alias(alias))
    }

    expect main_host().run_function(() => io.read_text("out/list.csv")) == rows
    expect checked == CommandResult {
      exit_code: 2,
      stdout: if is_at_start { "" } else { usual.stdout },
      stderr: manifest_refusal("out/list.csv"),
    }
  })
}

test "a manifest that's moved to FILE and edited during a check isn't replaced" with scenarios {
  with_tool(() => {
    deliver_three_batches()
    checked = run_during("check m.csv d {terms} --resend again.csv", "d/c", () => {
      io.rename("m.csv", "again.csv")
      io.append_lines("again.csv", "e,e/1,1,00000000\n")
    })

    expect checked.exit_code == 2 and checked.stderr == manifest_refusal("again.csv")
    expect read_file("again.csv")?.ends_with("\ne,e/1,1,00000000\n") == true
  })
}

test "the list is saved, whatever becomes of the delivery's path" with scenarios {
  with_tool(() => {
    deliver_in_tray()
    (manifest, fate) = (each("m.csv", "in/m.csv"), each(Fate.all))
    command = "check {manifest} in/d {terms} --resend lists/again.csv"
    checked = run_during(command, "in/d/c/reel1/2.tif", () => befall(fate))
    expect checked.exit_code == 1 and checked.stderr == ""
    expect read_file("lists/again.csv") == list_by_hand(checked.stdout)
  })
}

test "a check that has begun its report saves the list, whenever the delivery's path stops working"
    with scenarios {
  with_tool(() => {
    deliver_in_tray()
    command = "check in/m.csv in/d {terms} --resend lists/again.csv"
    usual = run_command(command)
    write_file("lists/again.csv", older_list)
    (operation, fate) = (each(1..=150), each(Fate.moved, :now_a_loop))
    (checked, changed) = sim.pause_at_file_operation(
      operation,
      1m,
      () => run_command(command),
      _ => main_host().run_function(() => befall(fate)),
    )

    if checked.stdout.is_empty() {
      expect checked.exit_code == 2 and read_file("lists/again.csv") == older_list
    } else {
      expect checked == usual and read_file("lists/again.csv") == list_of_three_batches
    }

    // The last case is past the end of the run, so no operation was left out.
    if operation == 150 { expect changed is none }
  })
}

test "a delivery that goes while its manifest is read is named, and FILE isn't" with scenarios {
  with_tool(() => {
    deliver_in_tray()
    set_disk_fault(:stalled("m.csv"))
    running = start_command("check m.csv in/d {terms} --jobs 1 --resend lists/again.csv")
    wait(1s)
    main_host().run_function(() => befall(:moved))
    set_disk_fault(:ok)
    expect running.wait_for_exit(1m) == 2 and running.stdout() == ""
    expect running.stderr() == "spotcheck: \"in/d\": no such file or folder\n"
  })
}
