import file_details
import system { FakeDisk }
import ./manifest { Batch }
import ./percent { Percent }
import ./terms { Terms }

with Fs, Disk, FileInfo, FileControl = FakeDisk.new()

// The manifest lists each path with a size of 1.
fn draws_for(paths: [Text]) -> List<Draw> {
  batch = Batch { name: "b", files: paths.map(path => File { path, size: 1, checksum: 0 }) }
  terms = Terms { damage: Percent { parts: 0 }, risk: Percent { parts: 0 } }
  [Draw(batch, "seed", terms)]
}

fn inventory_for(paths: [Text]) -> Inventory {
  Inventory.of(io.Folder.open_to_read("d"), draws_for(paths), io.stat("d/manifest"))
}

fn put(paths: [Text]) {
  for path in paths { Fs.files["d/{path}"] = "x" }
}

type State = absent | sound | wrong_size
data Place { is_listed: Bool, state: State }

test "every listed file is confirmed, and every other is reported" (places: [Place; 5]) {
  paths: List<Text> = ["a/2", "a/b/c/3", "a/b/c/4", "a-b/5", "1"]
  anchors: List<Text> = ["a/b/c/anchor", "a-b/anchor"]
  put(anchors)
  var listed = copy anchors, faults = Map<Text, Fault>(), unlisted = List<Text>()
  for index, place in places {
    path = paths[index]
    if place.state != :absent {
      Fs.files["d/{path}"] = if place.state == :sound { "x" } else { "xx" }
    }

    if place.is_listed {
      listed.push(path)
      if place.state == :absent { faults[path] = :missing }
      if place.state == :wrong_size { faults[path] = :wrong_size(2, 1) }
    } else if place.state != :absent {
      unlisted.push(path)
    }
  }

  found = inventory_for(listed)
  expect found.faults == faults and found.unlisted.sorted() == unlisted.sorted()
}

test "an unlisted folder is named once, and the manifest isn't named" {
  put(["a/1", "a/extra/2", "a/extra/3", "manifest"])
  expect inventory_for(["a/1"]) == Inventory { unlisted: ["a/extra/"] }
}

test "a folder or a link doesn't pass for a file, and no link is followed" {
  put(["real/1", "folder/1"])
  file_details.make_symlink("1", "d/real/link")
  file_details.make_symlink("real", "d/linked")
  expect inventory_for(["real/1", "real/link", "folder", "linked/1", "gone/1"]).faults
    == Map.of_pairs([
      ("real/link", Fault.not_a_file),
      ("folder", :not_a_file),
      ("linked/1", :unreadable(:link)),
      ("gone/1", :missing),
    ])
}

test "a name has to match exactly, even on a disk that ignores case" {
  Fs.ignores_case = true
  put(["page.TIF"])
  expect inventory_for(["page.tif"])
    == Inventory { faults: Map.of_pairs([("page.tif", Fault.missing)]), unlisted: ["page.TIF"] }
}

// A file up to two folders down. The manifest may spell any part of its path in capitals.
data Name { is_first: Bool, is_miscased: Bool }
type Names = List<Name> where 1 <= it.size <= 3
data Entry { names: Names, is_delivered: Bool, is_listed: Bool }
type Entries = List<Entry> where it.size <= 6
data Tree { delivered: List<Text>, listed: List<Text> }

fn plant(entries: [Entry]) -> Tree {
  var tree = Tree { delivered: ["anchor"], listed: ["anchor"] }
  for entry in entries {
    names = entry.names.map(name => {
      letter = if name.is_first { "a" } else { "b" }
      if name.is_miscased { letter.upper_ascii() } else { letter }
    })

    path = names.join("/") + ".tif"
    if entry.is_delivered { tree.delivered.push_unique(path.lower_ascii()) }
    if entry.is_listed { tree.listed.push_unique(path) }
  }

  put(tree.delivered)
  tree
}

// The file, or the first folder above it, that the manifest doesn't lead to.
fn unlisted_part(path: Str, listed: [Text]) -> Text? {
  for at, byte in path.bytes {
    if byte == '/' and not listed.any(it => it.starts_with(path[..=at])) { return path[..=at] }
  }

  if listed.has(path) { none } else { path }
}

test "a file is confirmed exactly when it was delivered under its listed path" (
  entries: Entries,
  ignores_case: Bool,
) {
  Fs.ignores_case = ignores_case
  tree = plant(entries)
  found = inventory_for(tree.listed)
  missing = tree.listed.filter(path => not tree.delivered.has(path))
  expect found.faults == Map.of(missing, path => (path, Fault.missing))

  unlisted = Set.of(tree.delivered.filter_map(path => unlisted_part(path, tree.listed)))
  expect found.unlisted.sorted() == unlisted.keys().sorted() and found.unsearched.is_empty()
}

type Calls = Int where 0 <= it <= 40

test "whichever call fails, a file that wasn't delivered isn't confirmed" (
  entries: Entries,
  passed_first: Calls,
) {
  Fs.ignores_case = true
  tree = plant(entries)
  delivery = io.Folder.open_to_read("d")
  Fs.failing_calls = [passed_first]
  found = Inventory.of(delivery, draws_for(tree.listed), none)
  expect tree.listed.all(path => found.faults.has(path) or tree.delivered.has(path))
}

test "nothing is confirmed in a folder that can't be listed" {
  put(["a/1"])
  file_details.chmod("d/a", 0o100)
  expect inventory_for(["a/1"]) == Inventory {
    faults: Map.of_pairs([("a/1", Fault.unreadable(:denied))]),
    unsearched: [Failure { path: "a", fault: :unreadable(:denied) }],
  }
}

test "whichever call fails, no wrong size or unlisted name goes unmentioned" {
  put(["a/b/1", "a/b/extra"])
  Fs.files["d/a/b/2"] = "xx"
  delivery = io.Folder.open_to_read("d")
  Fs.failing_calls = [each(0..40)]
  found = Inventory.of(delivery, draws_for(["a/b/1", "a/b/2"]), none)
  expect found.faults.has("a/b/2") and found.unlisted.size + found.unsearched.size > 0

  // A folder that can't be searched always rejects a batch, so the exit code needn't ask about it.
  expect found.unsearched.is_empty() or found.faults.has("a/b/1")
}

test "unlisted names come in order, folder by folder, and a copy of the manifest is one" {
  put(["b/1", "b/z", "b/x", "b/y", "a/1", "a/x", "c/1", "c/w", "manifest", "manifest copy"])
  expect inventory_for(["b/1", "a/1", "c/1"]).unlisted
    == ["manifest copy", "a/x", "b/x", "b/y", "b/z", "c/w"]
}

test "a folder that's missing hides no names" {
  put(["1"])
  expect inventory_for(["1", "gone/2"])
    == Inventory { faults: Map.of_pairs([("gone/2", Fault.missing)]) }
}

test "a file that's gone since its folder was listed is missing" {
  put(["1"])
  expect confirm(io.Folder.open_to_read("d"), File { path: "2", size: 1, checksum: 0 }) == :missing
}

test "a folder that can't be searched is named once, without those below it" {
  put(["a"])
  expect inventory_for(["a/b/c/1"]).unsearched
    == [Failure { path: "a", fault: :unreadable(:not_folder) }]
}

test "folders are reported in order of path, however deep they are" {
  put(["a/b/1", "a/b/x/2", "a/b/file", "c/1", "c/x", "file"])
  found = inventory_for(["a/b/1", "a/b/file/1", "c/1", "file/1"])
  expect found.unlisted == ["a/b/x/", "c/x"]
  expect found.unsearched.map(folder => folder.path) == ["a/b/file", "file"]
}

test "a name that's listed as both a file and a folder is checked as both" {
  put(["a/1"])
  expect inventory_for(["a", "a/1"])
    == Inventory { faults: Map.of_pairs([("a", Fault.not_a_file)]) }
}
