test failure_of {
  exec.RunResult { status: :exited(0), complete: true }  => none
  exec.RunResult { status: :exited(0), complete: false } => "left a process running"
  exec.RunResult { status: :exited(3), complete: true }  => "exited with code 3"
  exec.RunResult { status: :killed(9), complete: true }  => "was killed by signal 9"
  exec.RunResult { status: :needs_terminal }             => "tried to use the terminal"
  exec.RunResult { status: :canceled }                   => "was stopped"
}
