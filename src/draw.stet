// Chooses which files of a batch to read.
import sha256
import ./manifest { Batch, File }
import ./odds { Terms }

pub type Seed = Text where not it.is_empty(), "can't be empty"

// A file's place in the draw: the first 8 bytes of the SHA-256 of the seed, a line feed and the
// path. Anyone can check that with standard tools. Changing it would change past selections.
fn lot(seed: Seed, path: Str) -> u64 {
  var hash = sha256.Sha256.new()
  hash.add(seed)
  hash.add("\n")
  hash.digest_with(path).load_be64(0)
}

// A batch with its files in the order of their lots. The sample is the first so many. It's fixed
// before the delivery is touched, so nothing that's found on the disk can change it.
pub type Draw { pub readonly batch: Batch, pub readonly sample_size: Size }
  claim 1 <= @sample_size <= @batch.files.size

pub fn Draw.new(take batch: Batch, seed: Seed, terms: Terms) -> Draw uses nothing {
  claim is_permutation(result.batch.files, old batch.files)
  claim result.sample_size == odds.sample_size(old batch.files.size, terms)

  batch.files.sort_by(file => lot(seed, file.path))
  sample_size = odds.sample_size(batch.files.size, terms)
  Draw { batch, sample_size }
}

pub fn Draw.sample(self) -> [File] { @batch.files[..@sample_size] }
