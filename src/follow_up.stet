// Looks for the folders in which a rejected batch's failures cluster.
//
// A survey of the whole batch finds suspect folders, and says how often files fail elsewhere. Then
// more files are read in each suspect. Both go on down the draw from where the sample stopped, so
// they're random, the seed repeats them, and no file is read twice.
import io
import ./cluster { Finding, Tally }
import ./contents
import ./draw { Draw }
import ./faults { Failure }
import ./inventory { Inventory }
import ./manifest { File, split_path }
import ./verdict { Verdict }

pub data Effort { reads_per_folder: Size, most_folders: Size }
pub data Suspect { folder: Text, inside: Tally, outside: Tally, finding: Finding }

pub data FollowUp {
  reads: Size,
  failures: List<Failure>,
  suspects: List<Suspect>,
  suspects_left_out: Size,  // folders with a failure that `most_folders` left no room for
}

// Returns none if there's nothing to follow up, or nothing left to read.
pub fn investigate(
  delivery: io.Folder,
  draw: Draw,
  stock: Inventory,
  outcome: Verdict,
  effort: Effort,
) -> FollowUp? {
  claim if outcome is :accepted or effort.reads_per_folder == 0 { contents.verify never called }

  if outcome is :accepted or effort.reads_per_folder == 0 { return none }
  var unread = List<read File>()
  for file in draw.batch.files[outcome.reads(draw)..] {
    if not stock.faults.has(file.path) { unread.push(file) }
  }

  if unread.is_empty() { return none }
  survey = unread.first_items(max(draw.sample_size, effort.reads_per_folder))
  survey_failures = read_all(delivery, survey)
  leads = folders_by_failures(outcome, survey_failures)
  folders = leads.first_items(effort.most_folders)
  folders_in_batch = Set.of(draw.batch.files.map(file => file.folder())).size

  var found = FollowUp {
    reads: survey.size,
    failures: survey_failures,
    suspects: [],
    suspects_left_out: leads.size - folders.size,
  }

  for folder in folders {
    closer = first_in(folder, unread[survey.size..], effort.reads_per_folder)
    closer_failures = read_all(delivery, closer)
    found.reads += closer.size
    found.failures.extend(closer_failures)

    // Reads in the other suspects aren't a fair picture of elsewhere, so only the survey's count.
    surveyed = survey.count(file => file.folder() == folder)
    failed = survey_failures.count(failure => split_path(failure.path).0 == folder)
    inside = Tally { reads: surveyed + closer.size, failed: failed + closer_failures.size }
    outside = Tally { reads: survey.size - surveyed, failed: survey_failures.size - failed }
    finding = cluster.judge(inside, outside, folders_in_batch)
    found.suspects.push(Suspect { folder, inside, outside, finding })
  }

  found
}

fn read_all(delivery: io.Folder, files: [read File]) -> List<Failure> {
  var failures = List<Failure>()
  for file in files {
    if contents.verify(delivery, file) is some(fault) {
      failures.push(Failure { path: file.path, fault })
    }
  }

  failures
}

// Returns the folders in which a read has failed, with the most failures first.
fn folders_by_failures(outcome: Verdict, survey_failures: [Failure]) -> List<Text> {
  var counts = Map<Text, Int>()
  if outcome is :failed_sample(_, failure) { counts.increment(split_path(failure.path).0) }
  for failure in survey_failures { counts.increment(split_path(failure.path).0) }
  counts.keys().sorted_by(folder => -counts[folder])
}

fn first_in(folder: Str, files: [read File], count: Size) -> List<read File> {
  files.filter(file => file.folder() == folder).first_items(count)
}
