# Notes

## Open questions
None.

## Rules that must always hold
1. A report that succeeds got every row of the export exactly once.
2. An order-sensitive report gets the rows in order, from the first.
3. No result mixes two versions of the export. A report that straddles a change starts over.
   Even a run of its command that's then stopped is only given rows of one pass, once each.
4. A report gets only the columns that it asked for.
5. A report that fails publishes nothing, and leaves its earlier result alone. Its command only sees
   its input end after the last row, and no stage of it sees its input end early because the report
   was stopped or killed. The limits are just these, which README.md explains:
   - on SIGTERM, a stage that catches it and is collecting its own child's output, as with `$(...)`
   - on SIGTERM, a stage whose input isn't a pipe
   - a stage that's fed by one which runs as another user or hides its files
   - a helper that's killed too, or can't use /proc or start /bin/sh
6. The export runs once for all the waiting reports that the server has files for, and stops when
   nobody needs it.
7. A report that is slow, broken or killed doesn't spoil another, and only holds up one that the
   server has no files for. Slow reports do share `--backlog`.
8. A stalled pass never counts as whole, however the export exits once it's stopped.
9. The room that the server takes for slow reports never exceeds `--backlog`.
10. A report that the server has taken on never fails because the server is short of files.
11. All the results that one batch saves come from the very same rows of the export, even if it
    changes between passes and has no version line.
12. A report is `ok` in a batch's table just when its own new result was saved, and never if it
    shared its file as the batch started. Otherwise its earlier file is as it was.
13. A crowd never splits a batch, and waiting batches never leave each other stuck.
14. A batch that's killed leaves no report running.
15. A result comes from one try alone, which got every row exactly once. Nothing from a failed try
    is printed as a result or saved.
16. No report is tried more than `--retries` + 1 times, or again once it has succeeded.
17. A failed try uses up just one retry. A pass that failed before a try began never fails that try.
18. A stopped command has SIGTERM and then its whole time to clean up, however large its batch or
    busy the machine, unless its report is killed from outside. README.md gives Stet's 60 s limit.
19. A stopped batch always ends, and leaves no command running.

## Other rules
- The export prints CSV with a header, after an optional first line `#version TEXT`.
- One run of the export is one version. A change in the middle of a run can't be seen.
- Only a first line that begins with `#version` and a space is a version, which may be empty. A row
  may begin with `#version`, but the header's first name may not, even in quotes.
- An ordered report may join a running pass until that prints its first row.
- A late report's command gets the rows that it missed only once they have all come and been
  checked.
- A report starts over at most once, since it then waits for a first row as an ordered one does.
  Each try of a lone report is new in this, but a batch's report goes on waiting so in later tries.
- A pass is stopped once nobody is reading it, even if ordered reports are waiting. They get a new
  one. Two passes never run at once.
- A pass fails if the export fails, or prints a row that's invalid or has the wrong number of cells.
  That fails its readers, or all who were waiting if it hadn't printed its header. Other reports go
  on waiting.
- A report that has a retry left waits 1 s and tries again, if its pass or its command failed in any
  way. Every other failure is final, even between tries. Starting over doesn't use up a retry.
- A lone report gives up its place at the server between tries, and a batch's report keeps it.
- A lone report goes by the failures that it has heard of. So it tries again if its command fails
  before it hears that it's too far behind, and may reach a server that was replaced between tries.
- With retries, a batch's report fails for good if its rows can't be kept, even if it would have
  needed no retry. It needs the server for every try, even once it has every row.
- A batch's reports whose pass failed join another together, 1.25 s later, however slow any of them
  is. But once more passes have failed in each one's try than it has retries left, they wait until
  one begins its next try. So a slow report may get a pass after a quick one has run out of retries.
- A batch's next try begins when the server hears of it, after the 1 s wait. Its command only starts
  once the report has read all that the server had for it by then.
- Because of rule 11, a batch's report whose command failed is given the same rows again, and no new
  pass, unless that pass has failed or changed meanwhile. It reads on while it waits, and is a slow
  report while its command catches up.
- A pass also fails if the export goes for `--stall` without printing to standard output or exiting.
  It has only exited once all that it started has. What it prints after it's stopped is ignored.
- Nothing else has a time limit, including a report, once it has started. A busy machine only slows
  it.
- An export or a report's command is stopped by SIGTERM, and SIGKILL 2 s later, along with all that
  it started, but a shell whose trap was waiting for a stage that's killed then gets 2 s more.
- A report's command has its 2 s in steps of 100 ms. If it's running or waiting in the kernel after
  one, and the machine has N times as many runnable threads as processors, that step lasts N times
  as long, up to 1 s. The export's 2 s go by the clock.
- A signal that was ignored when the program started stays ignored. If that's SIGTERM, a report's
  command starts out ignoring it too.
- An export or a command fails if it leaves a process running 2 s after it exits, or reads the
  terminal.
- A report's command is run by a helper, `/proc/self/exe --keep-command`. If the report is killed,
  its command gets SIGKILL at once, even while it's cleaning up. If the helper is, the command
  fails.
- Before a command gets SIGTERM or SIGKILL, its processes are suspended for a moment, and a /bin/sh
  holds each of their pipes open until they have gone. So SIGTERM comes with SIGCONT.
- The export's errors go to the server's standard error, and a command's go to its report's. A
  command runs as the report's user, in its folder and with its variables, but isn't given its other
  open files.
- An export or a command is judged by its own exit code, even if a stage of its pipeline failed.
- A command has to read all of its input, so `head` isn't supported. It fails its report if it exits
  before its input has ended, or leaves a byte in its pipe.
- No option that takes a value may be given twice, even with the same value, but `--ordered` may.
  The export's arguments don't count, and nor do a command's that come after `--`.
- Column names match exactly. `--columns` is a row of CSV, so a name with a comma goes in quotes.
- Cells are passed on unchanged, but are quoted only where they have to be, and rows end in LF.
  Blank lines are skipped, unless the export has one column, where they're empty cells.
- The umask decides who may connect.
- A client is dropped if its call is invalid or over 1 MiB, or it sends more once that's handled.
  A batch's report may still call once for each of its retries.
- A slow report's room is the most that has waited for it on disk since it last caught up, in whole
  blocks of 4096 bytes. To choose who is too far behind, the rows that wouldn't fit are counted too.
- A report can be too far behind until it has read its last row, even if its own pass has ended.
- If the server can't keep a slow report's rows, as on a full disk, that report fails.
- The server sets aside two files for each client, until that disconnects, and takes on at most
  10,000. It goes by its hard limit on open files as it starts, and exits with 1 if that's too low.
- While the server has no files to spare, `summary` waits its turn behind the reports.
- A batch that's too large for the server's limit on files, as /proc shows it, gives the server
  500 ms to answer, and then fails with "too many". It waits its turn to be refused if it can't see
  that process, the socket's queue is full, or only the server's inherited files make it too large.
- A report only finds out that it has failed after the rows that were on their way. So it may not
  end until its command reads on, even if it's too far behind.
- A report counts as supplied once the server has queued its last row. It counts toward passes
  saved, even if it or its command fails after that. So does each supplied try of a lone report.
- Passes saved is the number of supplied reports, less the passes that they took part in. Part of a
  pass counts as a whole one, so compare the rows exported and supplied for a finer measure.
- The summary covers one run of the server. Its socket stays behind, and the next server replaces
  it.
- `--out` is refused at once if it can't be written. The result goes where that name leads when the
  report ends, and keeps the permissions that the file has then.
- Some links are refused, including one to the plan or the socket from a batch's results folder.
  README.md lists them.
- SIGINT, SIGTERM or SIGHUP ends a lone report at once, by that signal and with no message, even if
  it's waiting on its output. It only takes the time to stop its command, or to tidy up a save.
- SIGKILL during the save leaves a hidden temporary file beside the `--out` file.
- If any report in a plan is ordered, they all wait as that does, even if it fails.
- A batch waits until the server has two files for each of its reports. It asks every 100 ms, and
  holds none in between.
- Whoever fits goes ahead of a waiting batch, so a steady stream of reports can keep it waiting.
- A batch fails whole if its own `ulimit -n` doesn't allow a connection for each report.
- Each of a batch's reports counts in the summary once the batch is taken on, even if its file is
  refused. It runs as `/proc/self/exe batch-report`, and fails alone if that's killed.
- A batch's report is `ok` if its save replaced the file, even if that then failed or was killed. If
  the folder can't be synced, or the file can't be looked at to tell, standard error says so.
- A plan's columns and commands become arguments, so one with a NUL or over 128 KiB fails its
  report.
- On a signal, a batch waits for as long as a report takes to stop its command. It kills one that
  has then had no command for 4 s. Once they have all gone, it has 6 s to print its table.
- A second Ctrl-C does nothing while a batch stops its reports, or a lone report its command.
- A batch checks its plan, then its folder, and then that it can reach the server. Whatever goes
  wrong after that is in its table.
- A batch finds where its names lead just once, before it waits for the server's files. It follows
  each link by running `/proc/self/exe batch-link`, and a report fails for good if that does.
- A report that shares its file still counts toward its batch's size, and in the summary as dropped.
  If the whole batch fails before it's taken on, it has that reason and not "same file".
- In a plan, only an empty line is blank, and no cell is trimmed. Names that differ in case differ.
