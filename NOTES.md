# Notes

## Open questions
None.

## Rules that must always hold
1. A report that succeeds got every row of the export exactly once, all in its last try. Nothing
   from a failed try is printed as a result or saved.
2. An order-sensitive report gets the rows in order, from the first.
3. No result mixes two versions of the export. A report that straddles a change starts over.
   Even a run of its command that's then stopped is only given rows of one pass, once each.
4. A report gets only the columns that it asked for.
5. A report that fails publishes nothing, and leaves its earlier result alone.
6. A command only sees its input end after the last row, and no stage of it sees its input end early
   because the report was stopped or killed, apart from the four cases that README.md lists.
7. The export runs once for all the waiting reports that the server has files for, and stops when
   nobody needs it.
8. A stalled pass never counts as whole, however the export exits once it's stopped.
9. A report that is slow, broken or killed doesn't spoil another, and only holds up one that the
   server has no files for. Slow reports do share `--backlog`, and the room that the server takes
   for them never exceeds it.
10. A report that the server has taken on never fails because the server is short of files. A crowd
    never splits a batch, and waiting batches never leave each other stuck.
11. All the results that one batch saves come from the very same rows of the export, even if it
    changes between passes and has no version line.
12. A report is `ok` in a batch's table just when its own new result was saved, and never if it
    shared its file as the batch started. Otherwise its earlier file is as it was.
13. No report is tried more than `--retries` + 1 times, or again once it has succeeded. A failed try
    uses up just one retry, and a pass that failed before a try began never fails that try.
14. A stopped command has SIGTERM and then its whole time to clean up, however large its batch or
    busy the machine, unless its report is killed from outside. README.md gives Stet's 60 s limit.
15. A batch that's stopped or killed leaves no report or command running. A stopped one always ends,
    but if someone then suspends a report that has a command, it waits until that's resumed.

## Other rules
These are the ones that neither SPEC.md nor README.md gives.

### The export and its passes
- Only a first line that begins with `#version` and a space is a version, which may be empty. A row
  may begin with `#version`. A pass fails, with "version" in the error, if the header's first name
  does, even in quotes, or if the version line has a CR that isn't just before its LF.
- Column names match exactly. Cells are quoted only where they have to be, and rows end in LF. Blank
  lines are skipped, unless the export has one column, where they're empty cells.
- An ordered report may join a pass until that prints its first row. The same goes for a report that
  has started over, and in a batch, for its later tries too.
- A pass is stopped once nobody is reading it, even if ordered reports are waiting for the next.
- A pass fails if it prints a row that's invalid or has the wrong number of cells. Any failure of a
  pass reaches the same reports as a stall does.
- An export has only exited once all that it started has. What it prints after it's stopped is
  ignored.

### Running and stopping programs
- An export or a command fails if it leaves a process running 2 s after it exits, or reads the
  terminal. A command also fails if its helper is killed.
- The export's errors go to the server's standard error, and a command's go to its report's. A
  command runs as the report's user, in its folder and with its variables.
- The export is stopped as a command is, by SIGTERM and then SIGKILL, but its 2 s go by the clock.
- A command has its 2 s in steps of 100 ms. If it's running or waiting in the kernel after one, and
  the machine has N times as many runnable threads as processors, that step lasts N times as long,
  up to 1 s. Killing its report cuts them short.
- Before a command gets SIGTERM or SIGKILL, its processes are suspended for a moment, so SIGTERM
  comes with SIGCONT.
- A signal that was ignored when the program started stays ignored. If that's SIGTERM, a report's
  command starts out ignoring it too.
- A signal ends a lone report with no message. It first tidies up a save that it has begun, but
  SIGKILL during the save leaves a hidden temporary file beside the result.
- A stopped batch waits for as long as its reports take to stop their commands, and a second Ctrl-C
  does nothing meanwhile, as in a lone report. Once they have all gone, it has 6 s to print its
  table.

### The command line and results
- An option that takes a value can't be repeated even with the same value, but `--ordered` can. The
  export's arguments don't count, and nor do a command's that come after `--`.
- `--out` is refused at once if it can't be written. The result goes where that name leads when the
  report ends, and keeps the permissions that the file has then.

### The server
- The summary covers one run of the server. Its socket stays behind, and the next server replaces
  it.
- A report counts as supplied once the server has queued its last row. Passes saved is the number of
  supplied reports, less the passes that they took part in. Part of a pass counts as a whole one, so
  compare the rows exported and supplied for a finer measure.
- A slow report's room is the most that has waited for it on disk since it last caught up, in whole
  blocks of 4096 bytes. To choose who is too far behind, the rows that wouldn't fit are counted too.
  A report can be too far behind until it has read its last row, even if its own pass has ended.
- A report only hears of any failure after the rows that were on their way, so it may not end until
  its command reads on.
- The server reads its hard limit on open files as it starts, and exits with 1 if that's too low. It
  takes on at most 10,000 clients, and each has its files until it disconnects.
- A client is dropped if its call is invalid or over 1 MiB, or it sends more once that's handled.
  A batch's report may still call once for each of its retries.

### Batches
- In a plan, only an empty line is blank, and no cell is trimmed. Names that differ in case differ.
  Columns and commands become arguments, so one with a NUL or over 128 KiB fails its report.
- A batch checks its plan, then its folder, and then that it can reach the server. Whatever goes
  wrong after that is in its table.
- A batch finds where its names lead before it waits for the server's files. A report fails for good
  if the helper that follows its link does.
- Every report of a plan counts toward the batch's size, and makes it ordered if it is, even one
  that fails. Once the batch is taken on, one whose file is refused counts in the summary as
  dropped. If the whole batch fails before that, the report has that reason and not "same file".
- A batch that's waiting for the server's files asks every 100 ms, and holds none in between. So a
  steady stream of reports can keep it waiting.
- A batch that /proc shows to be too large gives the server 500 ms to answer. It waits its turn to
  be refused if it can't see the server's process, or the socket's queue is full.
- A batch fails whole if its own `ulimit -n` doesn't allow a connection for each report. A report
  whose process is killed fails alone.
- A batch's report is `ok` if its save replaced the file, even if that then failed or was killed. If
  the folder can't be synced, or the file can't be looked at to tell, standard error says so.

### Retries
- The exit code and a batch's table go by each report's last try.
- A lone report gives up its place at the server between tries, and goes by the failures that it has
  heard of. So it tries again if its command fails before it hears that it's too far behind, and may
  reach a server that was replaced meanwhile.
- A batch's report keeps its place and reads on between tries, so a failure that's final ends it
  then too. It's a slow report while its command catches up, and isn't given the same rows again if
  their pass has failed or changed meanwhile.
- A batch's report needs the server for every try, even once it has every row. The try begins when
  the server hears of it, after the 1 s wait, and the command starts once the report has read all
  that the server had for it by then.
- With retries, a batch's report fails for good if its rows can't be kept, even if it would have
  needed no retry.
- A batch's reports whose pass failed join another 1.25 s later, however slow any of them is. But
  once more passes have failed in each one's try than it has retries left, they wait until one
  begins its next try. So a slow report may get a pass after a quick one has run out of retries.
