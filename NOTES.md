# Notes

## Open questions about the spec
- **How many failures reject a batch?** One. That gives the smallest sample for the stated risk, but
  a batch with less damage than the intolerable rate is also rejected if the sample meets some.
- **Does a wrong name or size reject a batch?** A listed file that's missing or has the wrong size
  does, since that damage is certain. A name that the manifest doesn't list belongs to no batch, so
  it's reported apart and rejects none.
- **Which checksum, and which manifest?** The spec names neither. It's CRC-32, in a CSV file that
  gives each file's batch. That catches accidents, and not a forger.
- **Is the risk for each batch, or for the delivery?** For each batch.
- **Do the seed and the manifest alone fix the selection?** They fix the order in which files are
  drawn. The rate and the risk say how many are taken from the front of that order.

## Rules that must always hold
1. A batch with the damage rate that we can't tolerate, or worse, is accepted no more often than the
   risk that we stated.
2. We read no more than it takes to accept or reject a batch.
3. The same seed and manifest always select the same files.
4. A sampled file that can't be read counts as a failure, and is never replaced by another.
5. Follow-up reads never change a verdict or the stated odds.
6. A batch with a missing file, or a file of the wrong size, is never accepted.
7. The check never changes the delivery, and reads nothing outside it but the manifest.
