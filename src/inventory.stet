// Confirms every name and size in a delivery, without reading any file's contents.
import cores
import io
import ./draw { Draw }
import ./faults { DeliveryError, Failure, Fault }
import ./manifest { File, on_disk, split_path }
import ./open_files { never_ran_out_of_files }
import ./same_file { is_same_file }

pub data Inventory {
  faults: Map<Text, Fault> = Map(),  // the listed files that are wrong, by path
  unlisted: List<Text> = [],         // an unlisted folder ends in a slash, and isn't entered
  unsearched: List<Failure> = [],    // folders that can't be listed, and so may hide unlisted names
}

// What the manifest puts in one folder: its own files, and all that are below each subfolder's
// name.
type Expected {
  path: Text,
  files: List<read File> = [],
  subfolders: Map<Str, List<read File>> = Map(),
}
  claim every file in @files { file.folder() == @path }

spec fn Expected.covers(self, file: File) -> Bool {
  @files.has(file) or any _, below in @subfolders { below.has(file) }
}

spec fn is_covered(file: File, level: [Expected]) -> Bool {
  any expected in level { expected.covers(file) }
}

// `files` are all of those at or below the folder.
fn Expected.new(take path: Text, files: [read File]) -> Expected {
  claim every file in files { result.covers(file) }

  names_start = if path.is_empty() { 0 } else { path.size + 1 }
  var expected = Expected { path }
  for file in files {
    if file.folder() == expected.path {
      expected.files.push(file)
    } else {
      expected.subfolders.get_or_insert(file.path[names_start..].cut('/').0, []).push(file)
    }
  }

  expected
}

fn Expected.path_of(self, name: Str) -> Text {
  if @path.is_empty() { name } else { "{@path}/{name}" }
}

// True if the file has a fault, or else was seen on the disk with the listed size.
pub spec fn Inventory.accounts_for(self, file: File) -> Bool {
  @faults.has(file.path) or confirm(file: file) returned none
}

// `manifest_stat` keeps the manifest from being reported, if it lies inside the delivery.
pub fn Inventory.of(delivery: io.Folder, draws: [Draw], manifest_stat: io.Stat?) -> Inventory {
  claim if succeeds { never_ran_out_of_files() }
  claim if succeeds {
    every draw in draws {
      every file in draw.batch.files { result.accounts_for(file) }
    }
  }

  // It goes down a level at a time, so that a folder is entered only if its parent listed it.
  files = files_of(draws)
  var all = Inventory {}, level: List<Expected> = [Expected("", files)]
  while not level.is_empty() {
    invariant every file in files { all.accounts_for(file) or is_covered(file, level) }

    findings = cores.map(level, expected => inspect(delivery, expected, manifest_stat))
    prove every at, expected in level {
      every file in expected.files { findings[at].accounts_for(file) }
    }

    for done, found in findings {
      invariant every file in files { all.accounts_for(file) or is_covered(file, level) }
      invariant every expected in level[..done] {
        every file in expected.files { all.accounts_for(file) }
      }

      all.add(found)
    }

    level = all.still_to_search(level)
  }

  all.unlisted.sort_by(path => split_path(path.trim_suffix("/")).0)
  all.unsearched.sort_by(folder => folder.path)
  all
}

fn files_of(draws: [Draw]) -> List<read File> {
  claim every draw in draws {
    every file in draw.batch.files { result.has(file) }
  }

  var files = List<read File>()
  for draw in draws {
    for file in draw.batch.files { files.push(file) }
  }

  files
}

// Returns the subfolders of `level`, less those whose files have all been given a fault.
fn Inventory.still_to_search(self, take level: List<Expected>) -> List<Expected> {
  from level
  claim every parent in old level {
    every _, below in parent.subfolders {
      every file in below { @faults.has(file.path) or is_covered(file, result) }
    }
  }

  var next = List<Expected>()
  for parent in take level {
    for name, below in parent.subfolders {
      if below.any(file => not @faults.has(file.path)) {
        next.push(Expected(parent.path_of(name), below))
      }
    }
  }

  next
}

fn Inventory.fail_all(edit self, files: [read File], fault: Fault) {
  claim @has_failed_all(files)
  claim every path, _ in old @faults { @faults.has(path) }

  for file in files { @faults[file.path] = fault }
}

fn Inventory.add(edit self, found: Inventory) {
  claim every path: Text {
    @faults.has(path) == ((old @faults).has(path) or found.faults.has(path))
  }

  for path, fault in found.faults { @faults[path] = fault }
  @unlisted.extend(found.unlisted)
  @unsearched.extend(found.unsearched)
}

pub fn Inventory.failures_among(self, files: [File]) -> List<Failure> {
  claim result.is_empty() == every file in files { not @faults.has(file.path) }

  files.filter_map(file => @faults.get(file.path).map(fault => Failure { path: file.path, fault }))
}

fn inspect(delivery: io.Folder, expected: Expected, manifest_stat: io.Stat?) -> Inventory {
  claim if succeeds {
    every file in expected.files { result.accounts_for(file) }
  }

  // Each file is looked for in its own folder of the delivery.
  claim before confirm(folder, file) {
    if file.folder().is_empty() {
      identical(folder, delivery)
    } else {
      any io.Folder.subfolder(top, path) returned opened {
        identical(top, delivery) and path == on_disk(file.folder()) and identical(opened, folder)
      }
    }
  }

  {
    if expected.path.is_empty() { return compare(delivery, expected, manifest_stat) }
    compare(delivery.subfolder(on_disk(expected.path)), expected, manifest_stat)
  } catch e {
    unconfirmed(expected, Fault.of_error(e))
  }
}

spec fn Inventory.has_failed_all(self, files: [read File]) -> Bool {
  every file in files { @faults.has(file.path) }
}

fn compare(folder: io.Folder, expected: Expected, manifest_stat: io.Stat?) -> Inventory {
  claim never_ran_out_of_files() or fails io.Error { reason: :too_many, .. }
  claim if succeeds {
    every file in expected.files { result.accounts_for(file) }
  }

  // A name has to be in the listing, since some disks would also open it under another spelling.
  claim before confirm(_, file) {
    last io.Folder.list_names returned names and names.has(on_disk(file.name()))
  }

  claim if succeeds {
    last io.Folder.list_names returned names and every name, below in expected.subfolders {
      names.has(on_disk(name)) or result.has_failed_all(below)
    }
  }

  var found = Inventory {}, unclaimed = Set.of(folder.list_names())
  for name, below in expected.subfolders {
    if not unclaimed.has(on_disk(name)) { found.fail_all(below, :missing) }
  }

  for file in expected.files {
    is_there = unclaimed.swap_remove(on_disk(file.name()))
    fault = if is_there { confirm(folder, file) } else { Fault.missing }
    if fault is some(known) { found.faults[file.path] = known }
  }

  for name, _ in expected.subfolders { _ = unclaimed.swap_remove(on_disk(name)) }
  found.unlisted = unlisted_paths(folder, expected, unclaimed.keys().sorted(), manifest_stat)
  found
}

// Returns the paths of these names in the folder, leaving out the manifest.
fn unlisted_paths(
  folder: io.Folder,
  expected: Expected,
  names: [Text],
  manifest_stat: io.Stat?,
) -> List<Text> {
  claim never_ran_out_of_files() or fails io.Error { reason: :too_many, .. }

  var paths = List<Text>()
  for name in names {
    // A name that can't be examined is unlisted all the same.
    stat = folder.stat(name) catch e {
      if DeliveryError.of(e.reason) is none { fail e }
      none
    }

    if is_same_file(stat, manifest_stat) { continue }
    paths.push(expected.path_of(name) + if stat?.kind == :folder { "/" } else { "" })
  }

  paths
}

fn confirm(folder: io.Folder, file: File) -> Fault? {
  claim (succeeds and result is none) == any io.Folder.stat(asked, name) returned some(stat) {
    identical(asked, folder)
      and name == on_disk(file.name())
      and stat.kind == :file
      and stat.size == file.size
  }

  found = folder.stat(on_disk(file.name())) catch e { return Fault.of_error(e) }
  stat = found else return :missing
  if stat.kind != :file { return :not_a_file }
  if stat.size != file.size { return :wrong_size(stat.size, file.size) }
  none
}

// No file counts as confirmed in or below a folder that can't be listed.
fn unconfirmed(expected: Expected, fault: Fault) -> Inventory {
  claim result.has_failed_all(expected.files)
  claim every _, below in expected.subfolders { result.has_failed_all(below) }

  var found = Inventory {}
  found.fail_all(expected.files, fault)
  for _, below in expected.subfolders { found.fail_all(below, fault) }
  if fault is not :missing {
    found.unsearched.push(Failure { path: expected.path, fault })
  }

  found
}
