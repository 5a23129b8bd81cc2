import ./faults { Failure }
import ./follow_up { FollowUp }
import ./verdict { Sampled, Verdict }

fn batch_of(name: Str, paths: [Text]) -> Batch {
  Batch { name, files: paths.map(path => File { path, size: 1000, checksum: 0x47ac21 }) }
}

fn missing(paths: [Text]) -> List<Failure> { paths.map(path => Failure { path, fault: :missing }) }

test "the list has the failures of any verdict and of its follow-up, in the manifest's figures" {
  first = [Failure { path: "3", fault: :wrong_size(4, 1000) }]
  later = [Failure { path: "1", fault: :wrong_checksum(0xa1b2c3d, 0x47ac21) }]
  sampled = Sampled { reads: 1, failures: first }
  examined = Examined {
    verdict: each(Verdict.accepted(sampled), :failed_sample(sampled), :failed_inventory(first)),
    follow_up: FollowUp {
      reads: 2,
      failures: later,
      higher_clusters: [],
      suspects: [],
      suspects_left_out: 0,
    },
  }

  expect text_of(batch_of("b", ["3", "2", "1"]), examined) == """
    b,1,1000,0047ac21,"CRC-32 is 0a1b2c3d, not 0047ac21"
    b,3,1000,0047ac21,"size is 4, not 1,000"

    """
}

test "a batch with no failure adds nothing to the list" {
  examined = Examined { verdict: :accepted(Sampled { reads: 1, failures: [] }), follow_up: none }
  expect text_of(batch_of("b", ["1", "2"]), examined) == ""
}

test "the list is in the byte order of whole paths, and not by folder as the report is" {
  paths: List<Text> = [
    "B",
    "a-b/1",
    "a/10",
    "a/2",
    "a/b/1",
    "a/c",
    "a0",
    "z",
    "é",
    "\u{ff5e}",
    "😀",
  ]
  examined = Examined { verdict: :failed_inventory(missing(paths.reversed())), follow_up: none }
  expect text_of(batch_of("b", paths.reversed()), examined)
    == paths.map(path => "b,{path},1000,0047ac21,missing\n").join("")
}

test "the list gives a name exactly, and quotes it only if it has to" {
  (name, cell) =
    each(("=1+1", "=1+1"), (" a\u{1b} ", " a\u{1b} "), ("a, \"b\"\tc", "\"a, \"\"b\"\"\tc\""))
  examined = Examined { verdict: :failed_inventory(missing([name])), follow_up: none }
  expect text_of(batch_of(name, [name]), examined) == "{cell},{cell},1000,0047ac21,missing\n"
}
