# sharescan
Runs one slow export for all the reports that are waiting for it, and sends each only the columns
that it wants. A report that doesn't care about order joins a pass midway, and gets the rows that it
missed from the next one. An `--ordered` report waits for a fresh pass. The export only runs while
somebody needs it. It's for Linux.

## Running it
Build it with `stet release -o out/sharescan`. Then, from this folder:

```sh
PATH=$PWD/out:$PATH
sharescan serve -s /tmp/courses.sock -- examples/slow-export.sh &
server=$!
sleep 1

sharescan report -s /tmp/courses.sock --ordered -c student,grade -o /tmp/grades.csv &
sharescan report -s /tmp/courses.sock -c grade -- grep -cx A &
sleep 2
sharescan report -s /tmp/courses.sock -c course,student   # joins midway, and wraps around

sharescan summary -s /tmp/courses.sock                    # ends with "passes saved: 1"

mkdir -p /tmp/results
sharescan batch -s /tmp/courses.sock -o /tmp/results examples/plan.csv
kill $server
```

**The export** is any command that prints CSV in UTF-8, with a header, and exits with 0. Its first
line may be `#version TEXT`. If the version or the header changes between passes, a report that
straddles them starts over. So does one whose missed rows come back changed or in another order,
which is checked by SHA-256, so an export without a version is safe too. One run of the export is
one version: if its data changes in the middle of a run, reports get a mix, and succeed. A pass
fails, with "version" in the error, if its header's first name begins with `#version`, or if its
version line has a CR that isn't just before its LF.

**A report** gets a header and its rows as CSV. That's its result, unless there's a command after
`--`, which then reads them as they arrive, and prints the result. The result is printed, or saved
with `-o`, only once the report has succeeded. The exit code is 0 for success, 1 for a failure and 2
for a mistake in the command line, such as giving twice an option that takes a value. SIGINT,
SIGTERM or SIGHUP ends it by that signal, as soon as its command has stopped, even if its output is
a pipe that nobody reads.

**A report's command** has to take every byte from its pipe, and exit with 0 after its input has
ended. Whether it used those bytes can't be seen. So `head`, or any command that stops early, isn't
supported: it usually fails, but may succeed if one read took all that was left. To keep just the
first rows, use `sed -n 1,10p`, which reads to the end. To start over, a command is stopped and run
again, so it should be safe to repeat. After wrapping around, it gets the rows that it missed all
together, once they have been checked, so no run of it gets a row twice.

**An export or a command is judged by its own exit code.** A shell gives only its last stage's, so
`sh -c 'dump | filter'` succeeds with part of the rows if `dump` fails. To catch that, write
`bash -o pipefail -c 'dump | filter'`, in a plan too.

**A command isn't given its report's other open files.** So `report -- grep -f <(echo A)` can't open
its argument, and a command that doesn't check gives a wrong result. Write `<(...)` inside the
command's own shell, as in `report -- bash -c 'grep -f <(echo A)'`.

**A command that's stopped** gets SIGTERM, with all that it started, and SIGKILL 2 s later. If its
report is killed, it gets SIGKILL at once. Either way, the pipes between its stages are held open
until they have all gone, so none takes part of the rows for all of them. A stage that outlives
SIGTERM waits for more input until it's killed. If a shell that traps SIGTERM was waiting for that
stage, the shell then gets its own 2 s. A stage can still see its input end early if:
- it catches SIGTERM, and is reading the output of a process that it started, other than as its
  standard input. A shell with a trap does that in `rows=$(cat)`, and couldn't clean up if that pipe
  were held. So have the trap exit. This doesn't happen when the report is killed.
- it outlives SIGTERM, and its input isn't a pipe or a named pipe, but a socket, as in ksh93's
  pipelines, or a file. Nor does this happen when the report is killed.
- the stage that feeds it runs as another user, or hides its files in /proc as a set-id program does
- the helper that runs the command is killed too, can't start /bin/sh, or lacks the /proc of Linux
  5.14 or later, with its `children` files

**The 2 s to clean up** count from the moment that the command has SIGTERM, however long that takes
to reach it, and a second signal doesn't shorten them. They stretch, to ten times as long at most,
while the command is competing for the processors of a busy machine. The same goes for a waiting
shell's 2 s, but Stet ends those if the command's own shell has exited and SIGTERM was 60 s ago.

**A process has 30 s to start,** which is Stet's limit. So a machine that stalls for that long can
fail a report or a pass.

**A batch** runs named reports that agree with each other: they join at the same row of the same
pass, and start over together, so they all get the very same rows. If any is ordered, they all wait
for a fresh pass. Its plan is a CSV file in UTF-8, with the header `name,columns,ordered,command`:
- `name` is 1 to 64 ASCII letters, digits, `-`, `_` or `.`, and begins with a letter or digit. No
  two are the same. The result is saved under it in the `-o` folder, as `--out` would save it.
- `columns` is as for `--columns`, or empty for all.
- `ordered` is `yes`, `no`, or empty for no.
- `command` is run by `/bin/sh -c` as the report's command, or is empty for none.

Otherwise each is a report like any other, so it fails alone, and its result is saved as soon as it
succeeds. When all have ended, the batch prints a table, and exits with 0 if all are `ok`, or else
1:

```
name,status,rows,version,reason
grades.csv,ok,3,7,
typo,failed,,,the export has no column named grde
```

If two or more names lead to one file as the batch starts, even one that doesn't exist yet, each of
those reports fails for good, with "same file". Their commands don't run, and the file stays as it
was. Hard links are separate files. Links that are changed later aren't checked.

On SIGINT, SIGTERM or SIGHUP it stops the unfinished reports, prints the table with `interrupted`
for those, and ends by that signal. It first waits for all their commands to go, which takes a few
seconds for a thousand. A report that's only stuck on its output is killed after 4 s. There's no
table if the plan is bad, which exits with 2, or if the folder can't be written or the server can't
be reached, which exit with 1.

**Retries** are off unless you give `report` or `batch` `--retries N`, from 0 to 100. In a batch,
each report has N. A report that has one left waits 1 s and tries again if its pass or its command
fails, in any way, and says so on standard error:

```
sharescan: grades.csv: the export exited with code 1; trying again
```

A new try runs the command anew, on the header and every row. A failed try uses up just one retry,
and a pass that failed before a try began never fails that try. Starting over doesn't use up a
retry. Any other failure is final: a wrong column, being too far behind, a result that can't be
saved, a lost server or "too many". The exit code and the table go by each report's last try.
- **A lone report** asks the server again, and may get newer rows. In the summary, each try counts
  as a report of its own: supplied if it was sent every row, and otherwise dropped.
- **A batch's reports** still all get the very same rows. If their pass fails, they join another
  together. If a command fails, it's given the same rows again, with no new pass. So with retries,
  each one that has a command keeps a copy of its rows in `$TMPDIR`. In the summary, each counts
  just once, and as waiting after a failed pass.

A failed pass counts in passes run and rows exported, but the tries that it fails count for nothing
in passes saved.

**The server** waits 250 ms before each pass, or `--gather TIME`, so that reports that are launched
together share it. It logs each pass, and prints the summary when it gets SIGINT, SIGTERM or SIGHUP.
A report that was supplied counts toward passes saved, even if its command then fails. The server's
umask decides who may connect: anyone who may write to the socket can read every column.

**A hung export** is stopped once it has gone an hour, or `--stall TIME`, without printing a byte to
its standard output or exiting. Its readers fail with "stalled", as do all the waiting reports if it
hadn't printed its header. The others get a new pass. An export that keeps printing may take as long
as it likes, and so may a report.

**Slow reports** have their unread rows kept in the server's `$TMPDIR`, up to 2000 million bytes for
all of them together, or `--backlog MB`. When more wouldn't fit, the report that takes the most room
fails with "too far behind", or in a tie, the later arrival. Its room is freed at once, but it only
finds out when it has read the rows that were already on their way. The limit doesn't cover:
- what each report keeps in its own `$TMPDIR`: its unfinished result, the rows that it missed,
  until they're checked, and in a batch with retries, its command's rows and any that come between
  tries
- what the export and the reports' commands write themselves, or the file system's own records
- memory: the server holds 256 KiB of rows for each report, or more if they're huge, and its socket
  holds about as much

Nor does it reserve the room. If the disk fills up first, a report whose rows can't be kept fails.

**A crowd** of reports may be more than the server has files for, since it sets aside two for each.
The rest wait until others have left, even if that takes more passes. Until then the summary doesn't
count them, and `summary` waits its turn too. If `ulimit -n` is too low for one report, which needs
about 18, the server refuses to start.

A batch waits until the server has files for all its reports, and others that fit go ahead of it.
**It can have up to (L - 16) / 2 reports,** where L is the server's hard `ulimit -n`, less any files
that it inherits besides its standard streams. That's 12 under 40, and 504 under 1024, and never
more than 10,000. A larger batch fails whole, with "too many" and the limit as each reason. If the
server is too full to answer, the batch reads L from /proc, and can't allow for inherited files.
The batch itself runs a process for each report, and takes up to two files for each.

**Some symbolic links are refused,** so give the real path in their place:
- any link on the way to the socket that's inside /tmp, `$TMPDIR` or a batch's results folder
- a link to the plan that leads out of the results folder, unless it stays inside /tmp or `$TMPDIR`
- a link inside /tmp or `$TMPDIR` that leads out of it, to the plan, a result, the results folder or
  `$TMPDIR`
- a result that's a link to /dev/null, or in a batch, to /dev/stdout

NOTES.md has the finer rules.

## How far it's checked
`stet prove --list-claims` lists the claims. They rely on those of Stet's CSV and SHA-256 libraries.

Below, the *scan* is the part of the server that decides who gets which rows. To the server, each
try of a lone report is a new report. A batch's reports stay, and *rest* between a failed pass and
their next try.

**Proved, of the rows that are queued for each report** (src/scan.stet, src/scan_report.stet and the
modules that they use). This starts at the rows and requests that the scan is handed, and ends at
the messages that it queues. For a report that wraps around, it assumes no SHA-256 collision, and
less than an exabyte of rows.
- A report is only told that it's complete once its CSV is a header and each row of the pass that it
  joined, exactly once. That's the CSV since it last started over or its pass failed.
- An ordered report's rows are in order, from the first.
- That CSV has just the columns that the report named, in that order, with their cells unchanged.
  Its names are refused only if one is missing or repeated in the header. Nothing that's queued for
  one report is in another's CSV.
- A report that wraps around starts over if the version or the header has changed. It's only
  complete if the rows that it caught up on are the very ones that it missed.
- A report starts over at most once in each try.
- When a pass prints its header, no report is left waiting for a later one, unless it's resting.
- A batch's reports join at the same row of the same pass, and wrap around, start over, rest and
  complete together, apart from any that fail for good. Those that complete have the same rows in
  the same order.

**Proved, of running the export** (src/exporter.stet). This ends at the calls that start it, tell it
to stop and report its exit.
- Whenever the server waits for something to happen, an export that nobody is reading or about to
  read has been told to stop. If a report is waiting, and not resting, a pass is running or due, or
  the last one is still being stopped.
- A pass isn't stopped as unneeded while somebody is reading it. None is started for nobody, or
  before the last one has exited.
- A pass only counts as whole if the export exited with 0 and left no process running. It never does
  once the export has been told to stop, as it is when it stalls.

**Proved, of the room for slow reports** (src/backlogs.stet and src/backlog.stet). This ends at the
calls that write their files. Counting how much room a report's unread rows need is only tested.
- The rooms that they're given never add up to more than the limit, and no report's rows are written
  outside its room.
- A report is only picked as too far behind if, by that count, the rows wouldn't fit. It's the one
  that would take the most room, or in a tie, the one that the server numbered last.

**Proved, of a report** (src/lone_report.stet, src/batch_report.stet and the modules that they use,
and src/helper.stet).
- It only has a result to publish once the server has said that it's complete, and the helper that
  runs its command, if it has one, has exited with 0 in its last try. The helper only does so if the
  command has exited with 0 and left no process running.
- A batch's report only tries again once the server has answered that the try has begun, and it then
  holds no failure. That the answer comes after every earlier failure is only tested.
- Given N retries, it's tried at most N + 1 times, and never after a try succeeds. That limits
  tries, and not runs of its command, since starting over runs the command again within a try.

**Checked as it runs:** that each row has a cell for each column, and that the scan is given a
header before any rows. The parser is tested to see to both, and the server would stop if it didn't.
Nothing is proved not to panic.

**Only tested** is all the rest:
- parsing the export and the command line, and the summary
- that the scan is handed every parsed row, and each request as it was made
- the rows' way from the queue through sockets, pipes and files, and dropping them on a start-over
- that a command has emptied its pipe, and that a failure leaves an earlier result alone
- that a command gets no unchecked rows, and that no stage's input ends early
- that a stopped command gets SIGTERM and its whole time to clean up, and that its batch then ends
- that a stall is noticed on time, and that a process which is told to stop does so
- that the limit on room is `--backlog`, and that a report which is too far behind is told so, and
  has its file freed
- that the server has files for the export and for every report that it takes on
- that every report finishes, starts over if its missed rows have changed, and only fails for a
  cause, even on a busy machine
- that a signal ends a lone report at once
- that a slow or broken report holds up no other that has been taken on
- reading a plan, and that the scan is handed all of its reports as one batch, ordered if any is
- that a batch waits for files without being split or stuck, and that its reports stop with it
- that a batch which could never fit is refused, even while the server is full
- that each report's N is `--retries`, and that a try only reruns its command if the export changed
- which failures are tried again, that the next try and its pass come after 1 s, and that an earlier
  pass never fails that try
- that a result has nothing from a failed try, and that a batch's command is given the same rows in
  its next one
- a batch's table, including that a report is `ok` just when its own result was saved
- finding the names that lead to one file, and failing those reports

The tests include random arrivals, changes and crashes, broken clients, simulated disk errors and
power cuts, and real processes and signals, with 24 reports on a million rows, 50 under
`ulimit -n 40`, a batch of 100, and 20 batches that each need every file that the server has. The
scripts in slow/ are run by hand: running and stopping batches of 1,500, and a retry behind 1.5 GB
of rows.
