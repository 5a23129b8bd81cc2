// Chooses which files of a batch to read.
import sha256
import system
import ./manifest { Batch, File }
import ./odds
import ./sampling { Plan }
import ./terms { Terms }

// An argument's invalid bytes reach us escaped, and so wouldn't be hashed as they were typed.
pub type Seed = Text
  where not it.is_empty(), "can't be empty", system.raw_name_bytes(it) == it.bytes, "must be UTF-8"

// A file's place in the draw: the first 8 bytes of the SHA-256 of the seed, a line feed and the
// path. Anyone can check that with standard tools. Changing it would change past selections.
spec fn published_lot(seed: Str, path: Str) -> Int {
  big_endian(sha256.sha256_of(seed.bytes + ['\n'] + path.bytes)[..8])
}

spec fn is_in_drawn_order(files: [File], seed: Str) -> Bool {
  every at in 1..files.size {
    published_lot(seed, files[at - 1].path) <= published_lot(seed, files[at].path)
  }
}

fn lot(seed: Seed, path: Str) -> u64 {
  claim result == published_lot(seed, path)

  var hash = sha256.Sha256.new()
  hash.add(seed)
  hash.add("\n")
  proof hash.digest_after_matches_spec(seed.bytes + ['\n'], path.bytes)
  hash.digest_with(path).load_be64(0)
}

// A batch with its files in the order of their lots. The sample is the first so many. It's fixed
// before the delivery is touched, so nothing that's found on the disk can change it.
pub type Draw { pub readonly batch: Batch, pub readonly plan: Plan }
  claim @plan.allowance < @plan.sample_size <= @batch.files.size

pub fn Draw.new(take batch: Batch, seed: Seed, terms: Terms) -> Draw uses nothing {
  claim if succeeds { is_permutation(result.batch.files, old batch.files) }
  claim if succeeds { is_in_drawn_order(result.batch.files, seed) }
  claim if succeeds { result.batch.name == old batch.name }
  claim if terms.tolerance is none {
    succeeds
      and result.plan.sample_size == odds.sample_size(old batch.files.size, terms)
      and result.plan.allowance == 0
  }

  claim if succeeds and terms.tolerance is some(tolerance) {
    sampling.is_best_plan(
      old batch.files.size,
      result.plan.sample_size,
      result.plan.allowance,
      terms,
      tolerance,
    )
  }

  plan = sampling.plan_for(batch, terms)
  batch.files.sort_by(file => lot(seed, file.path))
  Draw { batch, plan }
}

pub fn Draw.sample(self) -> [File] {
  claim result.size == @plan.sample_size and result.is_prefix_of(@batch.files)

  @batch.files[..@plan.sample_size]
}
