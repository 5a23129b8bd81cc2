// Knows a file or a folder again, whatever path now leads to it.
import io

// True if both looks found something, and it was the same thing.
pub fn is_same_file(first: io.Stat?, second: io.Stat?) -> Bool {
  first is some(one) and second is some(other) and one.is_same_file(other)
}
