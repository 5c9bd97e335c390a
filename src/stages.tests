const pipe = OpenFileId { mount: 15, inode: 700 }

test parse_file {
  0, "pos:\t0\nflags:\t00\nmnt_id:\t15\nino:\t700\n" => reading(0)
  1, "pos:\t0\nflags:\t02004001\nmnt_id:\t15\nino:\t700\n" => writing(1)
  1, "pos:\t0\nflags:\t01\nmnt_id:\t15\n" => none
  1, ""                                   => none
}

test catches_term {
  "SigIgn:\t0000000000000000\nSigCgt:\t8000000000014002\n" => true
  "SigIgn:\t0000000000004000\nSigCgt:\tffffffffffffbfff\n" => false
}

fn reading(number: Int) -> OpenFile { OpenFile { number, id: pipe, reads: true, writes: false } }
fn writing(number: Int) -> OpenFile { OpenFile { number, id: pipe, reads: false, writes: true } }

test "a pipe is only left alone if its reader catches SIGTERM, and is collecting its own child's" {
  (catches, number, is_parent) = (each(false, true), each(0, 3), each(false, true))
  reader = PipelineStage { id: 10, ancestors: [], catches_term: catches, files: [reading(number)] }
  writer = PipelineStage {
    id: 12,
    ancestors: if is_parent { [10, 11] } else { [] },
    files: [writing(1)],
  }

  expect is_being_collected(pipe, [reader, writer]) == (catches and number == 3 and is_parent)

  // Its reader may be hidden, or there may be another, which has no cleanup to wait for.
  other = PipelineStage { id: 13, ancestors: [10], files: [reading(3)] }
  expect not is_being_collected(pipe, [writer])
  expect not is_being_collected(pipe, [reader, writer, other])
}
