// What the tests in this folder share. Each test sets up a delivery with `deliver`, spoils it with
// `damage` or by writing and removing files, and runs the program inside `with_tool`.
import crc
import server/scenarios { CommandResult, read_file, remove_file, run_command, write_file }
import ../main

// Runs the real main on a simulated machine, whose disk starts empty.
pub fn with_tool(scene: fn()) { scenarios.run(main.main, autostart: false, scene) }

// Of 20 files, these terms sample 5.
pub const terms = "--damage 50% --risk 2% --seed 1"

// With `terms`, these sample 4 of 4 files or 8 of 20, and allow one to fail.
pub const allow_one = "--tolerate 25% --supplier-risk 70%"

pub const tolerant = "--damage 30% --risk 10% --tolerate 10% --supplier-risk 10%"

pub fn run_check(options: Str = "") -> CommandResult {
  run_command("check m.csv d {terms} {options}")
}

pub fn selected(options: Str = "") -> List<Text> {
  run_command("select m.csv {terms} {options}").stdout
    .lines()[1..]
    .map(row => "{row.cut_last(',').1 else ""}")
}

pub fn each_command() -> Str {
  each("plan m.csv", "select m.csv --seed 2027", "check m.csv d --seed 2027")
}

// The paths of a batch's pages, such as a/reel1/1.tif.
pub fn pages(batch: Str, reels: Int, pages_each: Int) -> List<Text> {
  var paths = List<Text>()
  for reel in 1..=reels {
    for page in 1..=pages_each { paths.push("{batch}/reel{reel}/{page}.tif") }
  }

  paths
}

// Adds sound files to the delivery d, and their rows to the manifest m.csv. Unless a batch is
// given, each file belongs to the one that its top folder names.
pub fn deliver(paths: [Text], batch: Str? = none) {
  var rows = read_file("m.csv") else "batch,path,size,crc32\n"
  for path in paths {
    scan = scan_of(path)
    write_file("d/{path}", scan)
    names = "{csv_cell(batch else path.cut('/').0)},{csv_cell(path)}"
    rows.add("{names},{scan.size},{crc.crc32(0, scan).hex(8)}\n")
  }

  write_file("m.csv", rows)
}

fn csv_cell(name: Str) -> Text {
  if name.has(',') or name.has('"') { "\"{name.replace("\"", "\"\"")}\"" } else { name }
}

// What a sound file holds.
pub fn scan_of(path: Str) -> Text { "page {path}" }

// Changes a file's bytes, but not its size.
pub fn damage(path: Str) { write_file("d/{path}", "Page {path}") }

pub fn repair(path: Str) { write_file("d/{path}", scan_of(path)) }

// Batch a is sound, b has a damaged file, and c has one of the wrong size. Every file is sampled.
pub fn deliver_three_batches() {
  deliver(pages("a", 1, 2) + pages("b", 1, 2) + pages("c", 1, 2))
  damage("b/reel1/1.tif")  // The seed draws this first.
  write_file("d/c/reel1/1.tif", "")
}

// Batches a and c are accepted with one failure each, and b is rejected. Only a has files left for
// its follow-up, which finds one more.
pub fn deliver_with_some_damage() {
  deliver(pages("a", 2, 10) + pages("b", 1, 4) + pages("c", 1, 4))
  sample = selected(allow_one)
  for position in [0, 8, 9, 12] { damage(sample[position]) }
  damage(pages("a", 2, 10).filter(path => not sample.has(path))[0])
}

pub type Damage = sound | altered | resized | lost
pub type Deliveries = List<Damage> where 1 <= it.size <= 40
pub type Few = Int where 0 <= it <= 4

// A folder's files and its subfolder's lie apart in the report, and among each other in the list.
const odd_folders: List<Text> = ["", "3/", "3-a/", "3/2/"]

pub fn deliver_in_states(states: [Damage], has_wrong_names: Bool) {
  paths =
    List.filled_by(states.size, at => "{["b", "a", "b"][at % 3]}/{odd_folders[at % 4]}{at}.tif")
  deliver(paths)
  write_file("d/a/unlisted.tif", "")
  for at, state in states {
    match state {
      :sound => {}
      :altered => damage(paths[at])
      :resized => if has_wrong_names { write_file("d/{paths[at]}", "") }
      :lost => if has_wrong_names { remove_file("d/{paths[at]}") }
    }
  }
}

// In a listing, this character stands for the byte E9, which isn't UTF-8.
pub const stand_in = "\u{10fee9}"

pub const repair_advice =
  "After a repair, check a rejected batch with its full manifest and a new seed.\n"
