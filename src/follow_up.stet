// Looks for the folders in which a batch's failures cluster.
//
// A survey of the whole batch finds suspect folders, and says how often files fail elsewhere. Then
// more files are read in each suspect. Both go on down the draw from where the sample stopped, so
// they're random, the seed repeats them, and no file is read twice.
import io
import ./cluster { Comparison, Tally }
import ./contents
import ./draw { Draw }
import ./faults { Failure, are_among }
import ./higher_folders
import ./inventory { Inventory }
import ./manifest { File, split_path }
import ./open_files { never_ran_out_of_files }
import ./verdict { Verdict }

pub data Effort { reads_per_folder: Size, most_folders: Size }

pub data FollowUp {
  reads: Size,
  failures: List<Failure>,
  higher_clusters: List<Comparison>,
  suspects: List<Comparison>,
  suspects_left_out: Size,  // folders with a failure that `most_folders` left no room for
}

fn has_no_failure(outcome: Verdict) -> Bool {
  outcome is :accepted(sampled) and sampled.failures.is_empty()
}

// Returns none if there's nothing to follow up, or nothing left to read.
pub fn investigate(
  delivery: io.Folder,
  draw: Draw,
  stock: Inventory,
  outcome: Verdict,
  effort: Effort,
) -> FollowUp? {
  claim if outcome is :accepted(sampled) and sampled.failures.is_empty() {
    contents.verify never called
  }

  claim if effort.reads_per_folder == 0 { contents.verify never called }
  claim if succeeds { never_ran_out_of_files() }

  // Every read is counted, and there are no more than the survey's and each suspect's share.
  claim if succeeds { contents.verify.calls.size == (result?.reads else 0) }
  claim if succeeds and result is some(found) {
    found.suspects.size <= effort.most_folders
      and found.reads
        <= max(draw.plan.sample_size, effort.reads_per_folder)
          + found.suspects.size * effort.reads_per_folder
  }

  claim if succeeds and result is some(found) { are_among(found.failures, draw.batch.files) }

  // The suspects are the folders with the most failures.
  claim if succeeds and result is some(found) {
    any folders_by_failures(given, _) returned leads {
      given == outcome
        and found.suspects.map(suspect => suspect.folder) == leads.first_items(effort.most_folders)
    }
  }

  // A suspect's false alarms are shared among all of the batch's folders.
  claim if succeeds and result is some(found) {
    every suspect in found.suspects {
      suspect.finding
        == cluster.judge(suspect.inside, suspect.outside, folders_of(draw.batch.files).size)
    }
  }

  // The higher folders are those of the whole batch, and are judged on the first reads alone.
  claim before higher_folders.clusters(folders, surveyed, failures) {
    folders == folders_of(draw.batch.files)
      and read_all.calls.size == 1
      and read_all(_, surveyed) returned failures
  }

  if has_no_failure(outcome) or effort.reads_per_folder == 0 { return none }
  unread = unread_files(draw, stock, outcome)
  if unread.is_empty() { return none }

  survey = unread.first_items(max(draw.plan.sample_size, effort.reads_per_folder))
  survey_failures = read_all(delivery, survey)
  folders = folders_of(draw.batch.files)
  higher_clusters = higher_folders.clusters(folders, survey, survey_failures)

  leads = folders_by_failures(outcome, survey_failures)
  closer = look_closer(
    delivery,
    leads.first_items(effort.most_folders),
    Survey { files: survey, failures: survey_failures, unread: unread[survey.size..] },
    effort.reads_per_folder,
    folders.size,
  )

  FollowUp {
    reads: survey.size + closer.reads,
    failures: survey_failures + closer.failures,
    higher_clusters,
    suspects: closer.suspects,
    suspects_left_out: leads.size - closer.suspects.size,
  }
}

// Returns the rest of the draw after the sample's reads, less the files that failed on name or
// size.
fn unread_files(draw: Draw, stock: Inventory, outcome: Verdict) -> List<read File> {
  from draw
  claim every file in result { draw.batch.files.has(file) }

  var unread = List<read File>()
  for file in draw.batch.files[outcome.reads()..] {
    if not stock.faults.has(file.path) { unread.push(file) }
  }

  unread
}

// The follow-up's first reads, across the whole batch, and the files that are left after them.
data Survey { files: [read File], failures: [Failure], unread: [read File] }

// What the further reads in the suspect folders found.
data CloserLook { reads: Size = 0, failures: List<Failure> = [], suspects: List<Comparison> = [] }

// Reads more files in each of these folders, and compares it with the rest of the survey.
fn look_closer(
  delivery: io.Folder,
  folders: [Text],
  survey: Survey,
  reads_per_folder: Size,
  candidates: Size,
) -> CloserLook {
  claim if succeeds { never_ran_out_of_files() }
  claim if succeeds {
    contents.verify.calls.size == result.reads <= folders.size * reads_per_folder
  }

  claim if succeeds {
    every failure in result.failures {
      any file in survey.unread { file.path == failure.path }
    }
  }

  claim if succeeds { result.suspects.map(suspect => suspect.folder) == folders }
  claim if succeeds {
    every suspect in result.suspects {
      suspect.finding == cluster.judge(suspect.inside, suspect.outside, candidates)
    }
  }

  in_all = Tally { reads: survey.files.size, failed: survey.failures.size }
  surveyed_in = survey.files.group_by(file => file.folder())
  failed_in = survey.failures.group_by(failure => failure.folder())
  unread_in = survey.unread.group_by(file => file.folder())
  var found = CloserLook {}
  for folder in folders {
    files = unread_in.get(folder)?.first_items(reads_per_folder) else []
    failures = read_all(delivery, files)
    found.reads += files.size
    found.failures.extend(failures)

    surveyed = Tally {
      reads: surveyed_in.get(folder)?.size else 0,
      failed: failed_in.get(folder)?.size else 0,
    }

    closer = Tally { reads: files.size, failed: failures.size }
    found.suspects.push(cluster.compare(folder, in_all, surveyed, candidates, closer))
  }

  found
}

fn folders_of(files: [File]) -> Set<Str> {
  claim every file in files { result.has(file.folder()) }
  claim every folder in result {
    any file in files { file.folder() == folder }
  }

  Set.of(files.map(file => file.folder()))
}

fn read_all(delivery: io.Folder, files: [read File]) -> List<Failure> {
  claim if succeeds { contents.verify.calls.size == files.size }
  claim if succeeds { never_ran_out_of_files() }
  claim if succeeds {
    every failure in result {
      any file in files { file.path == failure.path }
    }
  }

  var failures = List<Failure>()
  for file in files {
    if contents.verify(delivery, file) is some(fault) {
      failures.push(Failure { path: file.path, fault })
    }
  }

  failures
}

// How many reads have failed in the folder, in the sample and the survey together. It does without
// `Failure.folder`, so that a slip there would break the claims.
spec fn failures_in(folder: Str, outcome: Verdict, survey_failures: [Failure]) -> Int {
  (outcome.failed_reads() + survey_failures).count(failure => split_path(failure.path).0 == folder)
}

// Returns the folders in which a read has failed, with the most failures first.
fn folders_by_failures(outcome: Verdict, survey_failures: [Failure]) -> List<Text> {
  claim every folder: Text {
    result.has(folder) == (failures_in(folder, outcome, survey_failures) > 0)
  }

  claim every at in 1..result.size {
    failures_in(result[at - 1], outcome, survey_failures)
      >= failures_in(result[at], outcome, survey_failures)
  }

  var counts = Map<Text, Int>()
  failures = outcome.failed_reads() + survey_failures
  for done, failure in failures {
    invariant every folder: Text {
      (counts.get(folder) else 0)
        == failures[..done].count(earlier => split_path(earlier.path).0 == folder)
    }

    invariant every _, count in counts { count > 0 }

    counts.increment(failure.folder())
  }

  counts.keys().sorted_by(folder => -counts[folder])
}
