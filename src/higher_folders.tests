// Some of these sort before a slash and some after it, and the last two share their first byte.
const names: List<Text> = ["a", "a-b", "a0", "é", "è"]

type Name = Int where 0 <= it <= 4
type Folder = List<Name> where it.size <= 3
type Few = Int where 0 <= it <= 6
data Pages { folder: Folder, sound: Few, damaged: Few }
type Batch = List<Pages> where 1 <= it.size <= 12

fn path_of(folder: [Name]) -> Text { folder.map(name => names[name]).join("/") }

// A higher folder as README.md gives it.
fn is_higher(folder: [Name], batch: [Pages]) -> Bool {
  held = batch.filter(pages => pages.folder.starts_with(folder))
  Set.of(held.filter_map(pages => pages.folder.get(folder.size))).size >= 2
    and held.size < batch.size
}

fn tally_of(batch: [Pages]) -> Tally {
  Tally {
    reads: batch.sum(pages => pages.sound + pages.damaged),
    failed: batch.sum(pages => pages.damaged),
  }
}

test "the higher folders and their clusters agree with a plain model" (batch: Batch) {
  var higher = List<Folder>(), survey = List<File>(), failures = List<Failure>()
  for at, pages in batch {
    for depth in 0..=pages.folder.size {
      if is_higher(pages.folder[..depth], batch) { higher.push_unique(pages.folder[..depth]) }
    }

    for page in 0..pages.sound + pages.damaged {
      path = "{path_of(pages.folder)}/a{at}-{page}".trim_prefix("/")
      survey.push(File { path, size: 1, checksum: 0 })
      if page < pages.damaged { failures.push(Failure { path, fault: :missing }) }
    }
  }

  higher.sort_by(folder => path_of(folder))
  var expected = List<Comparison>()
  for folder in higher {
    inside = tally_of(batch.filter(pages => pages.folder.starts_with(folder)))
    outside = tally_of(batch.filter(pages => not pages.folder.starts_with(folder)))
    if cluster.judge(inside, outside, higher.size) == :cluster {
      expected.push(Comparison { folder: path_of(folder), inside, outside, finding: :cluster })
    }
  }

  paths = batch.map(pages => path_of(pages.folder))
  folders = Set.of(paths.map(path => path[..]))
  expect higher_than(folders) == higher.map(folder => path_of(folder))
  var surveyed = List<read File>()
  for file in survey { surveyed.push(file) }
  expect clusters(folders, surveyed, failures) == expected
}

fn higher_of(folders: Str) -> List<Text> { higher_than(Set.of(folders.split(' ').list())) }

test higher_of {
  "g"                         => []
  "g/1 g/2"                   => []  // It holds the whole batch.
  "g/1 g/2 g"                 => []
  "g/1 g/2 "                  => ["g"]  // A file lies in the delivery's own folder.
  "g g/1 h"                   => []     // Its own files are under no subfolder.
  "g/x/1 g/x/2 h"             => ["g/x"]
  "g/1 g/2 g-x/1 g-x/2"       => ["g", "g-x"]
  "g/1/a g/1/b g/2 g-/a g-/b" => ["g", "g-", "g/1"]
}

test "a folder whose name only begins the same isn't below it" {
  expect count_below("a", ["a-b/1", "a.tif", "a/1", "a/b/1", "a0/1"]) == 2
}
