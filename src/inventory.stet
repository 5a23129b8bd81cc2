// Confirms every name and size in a delivery, without reading any file's contents.
import cores
import io
import ./draw { Draw }
import ./faults { Failure, Fault }
import ./manifest { File, split_path }

pub data Inventory {
  faults: Map<Text, Fault> = Map(),  // the listed files that are wrong, by path
  unlisted: List<Text> = [],         // an unlisted folder ends in a slash, and isn't entered
  unsearched: List<Failure> = [],    // folders that can't be listed, and so may hide unlisted names
}

// What the manifest puts directly in one folder.
type Expected { path: Str, files: List<read File> = [], subfolders: Set<Str> = Set() }

fn Expected.path_of(self, name: Str) -> Text {
  if @path.is_empty() { name } else { "{@path}/{name}" }
}

// `manifest_stat` keeps the manifest from being reported, if it lies inside the delivery.
pub fn Inventory.of(delivery: io.Folder, draws: [Draw], manifest_stat: io.Stat?) -> Inventory {
  cores.fold(
    expected_folders(draws),
    :in_order,
    Inventory {},
    expected => inspect(delivery, expected, manifest_stat),
    (edit all, take found) => {
      for path, fault in found.faults { all.faults[path] = fault }
      all.unlisted.extend(found.unlisted)
      all.unsearched.extend(found.unsearched)
    },
  )
}

pub fn Inventory.failures_among(self, files: [File]) -> List<Failure> {
  claim result.is_empty() == every file in files { not @faults.has(file.path) }

  files.filter_map(file => @faults.get(file.path).map(fault => Failure { path: file.path, fault }))
}

// True if every name in the delivery is known to be in the manifest.
pub fn Inventory.has_only_listed_names(self) -> Bool {
  @unlisted.is_empty() and @unsearched.is_empty()
}

// Returns every folder that has a listed file anywhere below it, in order of path.
fn expected_folders(draws: [Draw]) -> List<Expected> {
  var folders = Map<Str, Expected>()
  for draw in draws {
    for file in draw.batch.files {
      folders.get_or_insert(file.folder(), Expected { path: file.folder() }).files.push(file)
    }
  }

  for deepest in folders.keys() {
    var path = deepest
    while not path.is_empty() {
      (parent, name) = split_path(path)
      folders.get_or_insert(parent, Expected { path: parent }).subfolders.add(name)
      path = parent
    }
  }

  var sorted = List<Expected>()
  for _, expected in take folders { sorted.push(expected) }
  sorted.sort_by(expected => expected.path)
  sorted
}

fn inspect(delivery: io.Folder, expected: Expected, manifest_stat: io.Stat?) -> Inventory {
  {
    if expected.path.is_empty() { return compare(delivery, expected, manifest_stat) }
    compare(delivery.subfolder(expected.path), expected, manifest_stat)
  } catch e {
    unconfirmed(expected, e)
  }
}

fn compare(folder: io.Folder, expected: Expected, manifest_stat: io.Stat?) -> Inventory {
  names = folder.list_names()

  // A name has to be in the listing, since some disks would also open it under another spelling.
  var found = Inventory {}, unclaimed = Set.of(names.map(name => name[..]))
  for file in expected.files {
    fault = if unclaimed.swap_remove(file.name()) { confirm(folder, file) } else { Fault.missing }
    if fault is some(known) { found.faults[file.path] = known }
  }

  for name in unclaimed.difference(expected.subfolders).keys().sorted() {
    // A name that can't be examined is unlisted all the same.
    stat = folder.stat(name) catch _ { none }
    if stat is some(it) and manifest_stat is some(own) and it.is_same_file(own) { continue }
    found.unlisted.push(expected.path_of(name) + if stat?.kind == :folder { "/" } else { "" })
  }

  found
}

fn confirm(folder: io.Folder, file: File) -> Fault? {
  claim (result is none) == any io.Folder.stat(_, name) returned some(stat) {
    name == file.name() and stat.kind == :file and stat.size == file.size
  }

  stat = (folder.stat(file.name()) catch e { return Fault.of_error(e.reason) }) else return :missing
  if stat.kind != :file { return :not_a_file }
  if stat.size != file.size { return :wrong_size(stat.size, file.size) }
  none
}

// No file counts as confirmed in a folder that can't be listed.
fn unconfirmed(expected: Expected, error: io.Error) -> Inventory {
  fault = Fault.of_error(error.reason)
  var found = Inventory {}
  for file in expected.files { found.faults[file.path] = fault }
  if fault is not :missing {
    found.unsearched.push(Failure { path: expected.path, fault })
  }

  found
}
