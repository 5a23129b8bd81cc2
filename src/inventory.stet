// Confirms every name and size in a delivery, without reading any file's contents.
import cores
import io
import ./draw { Draw }
import ./faults { Failure, Fault }
import ./manifest { File, split_path }

pub data Inventory {
  faults: Map<Text, Fault> = Map(),  // the listed files that are wrong, by path
  unlisted: List<Text> = [],         // an unlisted folder ends in a slash, and isn't entered
  unsearched: List<Failure> = [],    // folders that can't be listed, and so may hide unlisted names
}

// What the manifest puts directly in one folder.
type Expected { path: Str, files: List<read File> = [], subfolders: Set<Str> = Set() }
  claim every file in @files { file.folder() == @path }

fn Expected.path_of(self, name: Str) -> Text {
  if @path.is_empty() { name } else { "{@path}/{name}" }
}

// True if the file has a fault, or else was seen on the disk with the listed size.
pub spec fn Inventory.accounts_for(self, file: File) -> Bool {
  @faults.has(file.path) or confirm(file: file) returned none
}

// `manifest_stat` keeps the manifest from being reported, if it lies inside the delivery.
pub fn Inventory.of(delivery: io.Folder, draws: [Draw], manifest_stat: io.Stat?) -> Inventory {
  claim every draw in draws {
    every file in draw.batch.files { result.accounts_for(file) }
  }

  folders = expected_folders(draws)
  findings = cores.map(folders, expected => inspect(delivery, expected, manifest_stat))
  prove every at, expected in folders {
    every file in expected.files { findings[at].accounts_for(file) }
  }

  var all = Inventory {}
  for done, found in findings {
    invariant every expected in folders[..done] {
      every file in expected.files { all.accounts_for(file) }
    }

    all.add(found)
  }

  all
}

fn Inventory.add(edit self, found: Inventory) {
  claim every path: Text {
    @faults.has(path) == ((old @faults).has(path) or found.faults.has(path))
  }

  for path, fault in found.faults { @faults[path] = fault }
  @unlisted.extend(found.unlisted)
  @unsearched.extend(found.unsearched)
}

pub fn Inventory.failures_among(self, files: [File]) -> List<Failure> {
  claim result.is_empty() == every file in files { not @faults.has(file.path) }

  files.filter_map(file => @faults.get(file.path).map(fault => Failure { path: file.path, fault }))
}

// True if every name in the delivery is known to be in the manifest.
pub fn Inventory.has_only_listed_names(self) -> Bool {
  @unlisted.is_empty() and @unsearched.is_empty()
}

// Returns every folder that has a listed file anywhere below it, in order of path.
fn expected_folders(draws: [Draw]) -> List<Expected> {
  claim every draw in draws {
    every file in draw.batch.files {
      any expected in result { expected.files.has(file) }
    }
  }

  var folders = Map<Str, Expected>()
  for done, draw in draws {
    invariant every earlier in draws[..done] { are_placed(earlier.batch.files, folders) }
    invariant every path, expected in folders { expected.path == path }

    for at, file in draw.batch.files {
      invariant every earlier in draws[..done] { are_placed(earlier.batch.files, folders) }
      invariant are_placed(draw.batch.files[..at], folders)
      invariant every path, expected in folders { expected.path == path }

      folders.get_or_insert(file.folder(), Expected { path: file.folder() }).files.push(file)
    }
  }

  for deepest in folders.keys() {
    invariant every draw in draws { are_placed(draw.batch.files, folders) }

    var path = deepest
    while not path.is_empty() {
      invariant every draw in draws { are_placed(draw.batch.files, folders) }

      (parent, name) = split_path(path)
      folders.get_or_insert(parent, Expected { path: parent }).subfolders.add(name)
      path = parent
    }
  }

  in_order_of_path(folders)
}

fn in_order_of_path(take folders: Map<Str, Expected>) -> List<Expected> {
  claim every _, expected in old folders {
    any kept in result { identical(kept, expected) }
  }

  var sorted = List<Expected>()
  for _, expected in take folders { sorted.push(expected) }
  sorted.sort_by(expected => expected.path)
  sorted
}

spec fn are_placed(files: [File], folders: Map<Str, Expected>) -> Bool {
  every file in files {
    folders.get(file.folder()) is some(expected) and expected.files.has(file)
  }
}

fn inspect(delivery: io.Folder, expected: Expected, manifest_stat: io.Stat?) -> Inventory {
  claim if succeeds {
    every file in expected.files { result.accounts_for(file) }
  }

  // Each file is looked for in its own folder of the delivery.
  claim before confirm(folder, file) {
    if file.folder().is_empty() {
      identical(folder, delivery)
    } else {
      any io.Folder.subfolder(top, path) returned opened {
        identical(top, delivery) and path == file.folder() and identical(opened, folder)
      }
    }
  }

  {
    if expected.path.is_empty() { return compare(delivery, expected, manifest_stat) }
    compare(delivery.subfolder(expected.path), expected, manifest_stat)
  } catch e {
    unconfirmed(expected, e)
  }
}

fn compare(folder: io.Folder, expected: Expected, manifest_stat: io.Stat?) -> Inventory {
  claim if succeeds {
    every file in expected.files { result.accounts_for(file) }
  }

  names = folder.list_names()

  // A name has to be in the listing, since some disks would also open it under another spelling.
  var found = Inventory {}, unclaimed = Set.of(names.map(name => name[..]))
  for file in expected.files {
    fault = if unclaimed.swap_remove(file.name()) { confirm(folder, file) } else { Fault.missing }
    if fault is some(known) { found.faults[file.path] = known }
  }

  for name in unclaimed.difference(expected.subfolders).keys().sorted() {
    // A name that can't be examined is unlisted all the same.
    stat = folder.stat(name) catch _ { none }
    if stat is some(it) and manifest_stat is some(own) and it.is_same_file(own) { continue }
    found.unlisted.push(expected.path_of(name) + if stat?.kind == :folder { "/" } else { "" })
  }

  found
}

fn confirm(folder: io.Folder, file: File) -> Fault? {
  claim (result is none) == any io.Folder.stat(asked, name) returned some(stat) {
    identical(asked, folder)
      and name == file.name()
      and stat.kind == :file
      and stat.size == file.size
  }

  stat = (folder.stat(file.name()) catch e { return Fault.of_error(e.reason) }) else return :missing
  if stat.kind != :file { return :not_a_file }
  if stat.size != file.size { return :wrong_size(stat.size, file.size) }
  none
}

// No file counts as confirmed in a folder that can't be listed.
fn unconfirmed(expected: Expected, error: io.Error) -> Inventory {
  claim every file in expected.files { result.faults.has(file.path) }

  fault = Fault.of_error(error.reason)
  var found = Inventory {}
  for file in expected.files { found.faults[file.path] = fault }
  if fault is not :missing {
    found.unsearched.push(Failure { path: expected.path, fault })
  }

  found
}
