// Looks for clusters that span several folders, such as a ruined reel of small issue folders.
//
// A higher folder has a batch's files under two or more of its direct subfolders, and doesn't hold
// the whole batch. Both steps sort paths, since going through each one's ancestors would take time
// that grows with the square of its length.
import ./cluster { Comparison, Tally }
import ./faults { Failure }
import ./manifest { File, split_path }

// `folders` are those that directly hold the batch's files, and `failures` are the survey's.
pub fn clusters(folders: Set<Str>, survey: [read File], failures: [Failure]) -> List<Comparison>
    uses nothing {
  // The false alarms are shared among all of the batch's higher folders, and no others.
  claim before cluster.judge(_, _, count) { count == higher_than(folders).size }

  higher = higher_than(folders)
  surveyed = survey.map(file => file.path[..]).sorted()
  failed = failures.map(failure => failure.path[..]).sorted()
  in_all = Tally { reads: survey.size, failed: failures.size }
  var found = List<Comparison>()
  for folder in higher {
    below = Tally { reads: count_below(folder, surveyed), failed: count_below(folder, failed) }
    compared = cluster.compare(folder, in_all, below, higher.size)
    if compared.finding == :cluster { found.push(compared) }
  }

  found
}

// Returns the higher folders in the byte order of their paths.
fn higher_than(folders: Set<Str>) -> List<Text> {
  // With a final slash, all that's below a folder sorts straight after it. So two neighbors part
  // ways at each folder that has two subfolders.
  paths = folders.map(folder => "{folder}/").sorted()
  var higher = Set<Str>()
  for at in 1..paths.size {
    if not paths[at].starts_with(paths[at - 1]) {
      higher.add(common_folder(paths[at - 1], paths[at]))
    }
  }

  if paths is [first, .., last] { higher.swap_remove(common_folder(first, last)) }
  higher.map(folder => "{folder}").sorted()
}

// Returns the lowest folder that holds both.
fn common_folder(first: Str, second: Str) -> Str { split_path(first.common_prefix(second)).0 }

fn count_below(folder: Str, sorted_paths: [Str]) -> Size {
  start = "{folder}/"
  sorted_paths[sorted_paths.partition_point(path => path < start)..].partition_point(
    path => path.starts_with(start)
  )
}
