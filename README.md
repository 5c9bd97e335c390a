# sharescan
sharescan lets many reports share one slow export. If dozens of reports read the same course
records, it runs the export once for all that are waiting, and sends each only the columns that it
wants. It's for Linux.

One run of the export is a *pass*. A report that doesn't care about order can join a pass midway,
and gets the rows that it missed from the next one. An `--ordered` report waits for a fresh pass.
Either way, a report that succeeds has had every row exactly once. The export only runs while
somebody needs it.

## An example
Run these commands from this folder. First build the program, and start a server for the sample
export, which prints five rows at one a second:

```sh
stet release -o out/sharescan
PATH=$PWD/out:$PATH
sharescan serve -s /tmp/courses.sock -- examples/slow-export.sh &
server=$!
sleep 1
```

Then start one report, and another while the export is under way:

```sh
sharescan report -s /tmp/courses.sock --ordered -c student,grade -o /tmp/grades.csv &
sleep 2.75
sharescan report -s /tmp/courses.sock -c student,course
```

The first saves its rows in /tmp/grades.csv. The second joins after two rows, so it prints those
last. Meanwhile, the server logs each pass on standard error.

```
student,course
Cleo,Botany
Dev,"Law, Tax"
Eve,Botany
Ada,Logic
Ben,Logic
```

A *batch* runs all the reports of a plan on the very same rows. The plan in examples/plan.csv is:

```
name,columns,ordered,command
grades.csv,"student,grade",yes,
a-count,grade,no,grep -cx A
all.csv,,,
```

```sh
mkdir -p /tmp/results
sharescan batch -s /tmp/courses.sock -o /tmp/results examples/plan.csv
cat /tmp/results/a-count
```

The batch saves each result under its name and prints a table, and `a-count` holds the number of As:

```
name,status,rows,version,reason
grades.csv,ok,5,2027-spring,
a-count,ok,5,2027-spring,
all.csv,ok,5,2027-spring,
3
```

Finally, ask what sharing has saved, and stop the server, which prints the same summary again:

```sh
sharescan summary -s /tmp/courses.sock
kill $server
```

```
reports supplied: 5
reports dropped: 0
reports reading: 0
reports waiting: 0
reports started over: 0
rows exported: 12
rows supplied: 25
passes run: 3
passes saved: 2
```

## Everyday use
`sharescan --help` lists the actions, and `sharescan report --help` lists one action's options.

### The server and its export
The export is any command that prints CSV in UTF-8, with a header, and exits with 0. Its first line
may be `#version TEXT`. If the version or the header changes between passes, a report that straddles
them starts over. So does one whose missed rows come back changed or in another order, so an export
without a version is safe too.

The server waits 250 ms before each pass, or `--gather TIME`, so that reports that are launched
together share it. It stops at SIGINT, SIGTERM or SIGHUP.

An export *stalls* if it goes an hour, or `--stall TIME`, without printing to its standard output or
exiting. It's then stopped and its readers fail with "stalled", as do all the waiting reports if it
hadn't printed its header. The others get a new pass. An export that keeps printing may take as long
as it likes, and so may a report.

A slow report doesn't hold up the others. The server keeps its unread rows in `$TMPDIR`, up to 2000
million bytes for all reports together, or `--backlog MB`. When more wouldn't fit, the report that
takes the most room fails with "too far behind".

### Reports
A report gets a header and its rows as CSV. `-c` chooses the columns, and is itself a row of CSV, so
a name with a comma goes in quotes. Those rows are the result, unless you give a command after `--`,
as in `-c grade -- grep -cx A`. That command reads the rows as they arrive, and prints the result.

The result is printed, or saved with `-o`, only once the report has succeeded. The exit code is 0
for success, 1 for a failure, and 2 for a mistake in the command line, such as giving an option two
values.

### Batches
A batch's reports join at the same row and start over together. If any is ordered, they all wait for
a fresh pass. The plan is a CSV file in UTF-8, with these columns:
- `name` is the result's name in the `-o` folder, and no two may be the same. It has 1 to 64 ASCII
  letters, digits, `-`, `_` or `.`, and begins with a letter or digit.
- `columns` is as for `-c`, or empty for all of them.
- `ordered` is `yes`, `no`, or empty for no.
- `command` is run by `/bin/sh -c`, or is empty for none.

Each report fails alone, and its result is saved as soon as it succeeds, just as a lone report's
would be. One that fails has a row such as `typo,failed,,,the export has no column named grde`. The
batch exits with 0 if all are `ok`, and otherwise with 1. It prints no table if the plan is bad,
which exits with 2, or if the folder can't be written or the server can't be reached, which exit
with 1.

### Retries
Give `report` or `batch` `--retries N`, from 0 to 100, and each report may try again N times if its
pass or its command fails. It says so on standard error, waits 1 s, and runs its command anew on
every row. Starting over doesn't use up a retry. Any other failure is final: a wrong column, being
too far behind, a result that can't be saved, a lost server or a batch that's too large.

A lone report asks the server again, and may get newer rows. A batch's reports still all get the
same rows. If their pass fails, they join another together, and a command that fails is given the
same rows again, from a copy in `$TMPDIR`.

### Stopping
SIGINT, SIGTERM or SIGHUP ends a report by that signal, as soon as its command has stopped, even if
nobody is reading its output. A batch stops its unfinished reports, which takes a few seconds for a
thousand. It then prints its table, with `interrupted` for those, and ends by the signal.

A command that's stopped gets SIGTERM, with all that it started, and SIGKILL 2 s later. A second
signal doesn't shorten that time. If its report is killed, it gets SIGKILL at once. Either way, its
pipes are held open until it has gone, so that it doesn't take part of the rows for all of them.

## Warnings
- **Anyone who may write to the socket can read every column.** The server's umask decides who may.
- **One pass counts as one version.** If the export's data changes in the middle of a pass, reports
  get a mix, and succeed.
- **An export or a command is judged by its own exit code.** So `sh -c 'dump | filter'` succeeds
  with part of the rows if `dump` fails. Write `bash -o pipefail -c 'dump | filter'`, in a plan too.
- **A command has to read all of its input,** and exit with 0 after that has ended. So `head` isn't
  supported: it usually fails, but may succeed if one read took all that was left. Use
  `sed -n 1,10p`, which reads to the end.
- **A command should be safe to repeat,** since it's stopped and run again to start over. No run of
  it gets a row twice, because the rows that it missed only come once they have all been checked.
- **A command isn't given its report's other open files.** So `-- grep -f <(echo A)` can't open its
  argument, and a command that doesn't check gives a wrong result. Write
  `-- bash -c 'grep -f <(echo A)'`.

## What is proved, and what is only tested
`stet prove` checks the proofs, and `stet test --scripts` runs the tests. The proofs rely on the
claims of Stet's CSV and SHA-256 libraries, and `stet prove --list-claims` lists them all.

**Which rows each report is sent is proved,** from the parsed rows and requests to the messages that
the server queues. For a report that joins midway, this assumes no SHA-256 collision, and less than
an exabyte of rows.
- A report is only told that it's complete once it has a header and each row of the pass that it
  joined, exactly once, since it last started over or its pass failed.
- An ordered report's rows are in order, from the first.
- A report has just the columns that it named, in that order, with their cells unchanged, and
  nothing that was meant for another. A name is only refused if the header lacks or repeats it.
- A report that joined midway starts over if the version or the header has changed, and is only
  complete if the rows that it caught up on are the very ones that it missed. It starts over at most
  once in each try.
- When a pass prints its header, no report is left waiting for a later one, unless its batch is
  resting after a failed pass.
- A batch's reports join, start over, rest and complete together, apart from any that fail for good.
  Those that complete have the same rows in the same order.

**When the export runs is proved,** as far as the calls that start it, stop it and report its exit.
- Whenever the server waits, an export that nobody needs has been told to stop. If a report is
  waiting and not resting, a pass is running or due, or the last one is still being stopped.
- No pass is stopped as unneeded while somebody is reading it. None is started for nobody, or before
  the last one has exited.
- A pass only counts as whole if the export exited with 0, left no process running, and hadn't been
  told to stop.

**The room for slow reports is proved,** as far as the calls that write their files. Counting how
much room a report needs is only tested.
- Their rooms never add up to more than the limit, and no report's rows are written outside its
  room.
- A report is only picked as too far behind if the rows wouldn't fit. It's the one that would take
  the most room, or in a tie, the one that the server took on last.

**When a report succeeds is proved.**
- It only has a result once the server has said that it's complete, and the helper that runs any
  command has exited with 0 in the last try. The helper only does so if the command has, and left no
  process running.
- With N retries, it's tried at most N + 1 times, and never after a try succeeds. Its command may
  run more often, since starting over is part of a try.
- A batch's report only tries again once the server has answered that the try has begun, and it then
  holds no failure. That the answer comes after every earlier failure is only tested.

**Two things are checked as the server runs:** that each row has a cell for each column, and that
the header comes first. The parser is tested to see to both, and the server would stop if it didn't.
Nothing is proved not to panic.

**Everything else is only tested.** That includes:
- reading the export, the command line and a plan, and handing on what they say
- the rows' way through sockets, pipes and files, and dropping those of a failed or abandoned try
- that a command gets no unchecked rows and reads all of its input, and that a failure leaves an
  earlier result alone
- that every report finishes and only fails for a cause, however slow the others or the machine are
- signals, stalls, and a stopped command's input and time to clean up
- the limits on open files, and that a crowd never splits a batch or leaves it stuck
- which failures are tried again, when, and on which rows
- the summary, a batch's table, and finding the names that lead to one file

The tests use random arrivals and crashes, broken clients, simulated disk errors and power cuts, and
real processes and signals. They run 24 reports on a million rows, and a batch of 100. The scripts
in slow/ are run by hand, with batches of 1,500 and a retry behind 1.5 GB of rows.

## Rare cases and limits
### Many reports at once
The server sets aside two open files for each report. Any more reports wait until others have left,
even if that takes more passes. Until then the summary doesn't count them, and `summary` waits its
turn too. The server refuses to start if `ulimit -n` is too low for one report, which needs about
18.

A batch waits until the server has files for all its reports, and others that fit go ahead of it. It
can have up to (L - 16) / 2 reports, where L is the server's hard `ulimit -n`, less any files that
the server inherits besides its standard streams. That's 504 under 1024, and never more than 10,000.
A larger batch fails whole, with "too many" and the limit. If the server is too full to answer, the
batch reads L from /proc, and can't allow for inherited files. The batch itself takes a process and
up to two files for each report.

A process has 30 s to start, so a machine that stalls for that long can fail a report or a pass.

### Disk and memory
`--backlog` doesn't reserve its room, so if the disk fills up first, a report whose rows can't be
kept fails. One that's too far behind has its room freed at once. The limit doesn't cover:
- what each report keeps in its own `$TMPDIR`: its unfinished result, the rows that it missed, and
  in a batch with retries, its command's rows and any that come between tries
- what the export and the commands write themselves, or the file system's own records
- memory, where the server holds 256 KiB of rows for each report, or more if they're huge, and the
  socket holds about as much

### Stopping a command
A command's 2 s count from the moment that it has SIGTERM. They stretch, to ten times as long at
most, while it's competing for the processors of a busy machine. A stage of a pipeline that outlives
SIGTERM waits for more input until it's killed. If a shell that traps SIGTERM was waiting for that
stage, the shell then gets its own 2 s, which stretch in the same way. Stet cuts those short if the
command's own shell has exited and SIGTERM was 60 s ago. A batch's report that's only stuck on its
output is killed after 4 s.

A stage can still see its input end early in four cases. The first two don't arise when the report
is killed.
- It catches SIGTERM, and is reading its own child's output other than as its standard input. A
  shell with a trap does that in `rows=$(cat)`, so have the trap exit.
- It outlives SIGTERM, and its input is a file or a socket, as in ksh93's pipelines.
- The stage that feeds it runs as another user, or hides its files in /proc as a set-id program
  does.
- The helper that runs the command is killed too, can't start /bin/sh, or lacks the /proc of Linux
  5.14 or later, with its `children` files.

### Links
If several of a batch's names lead to one file as it starts, even a file that doesn't exist yet,
those reports fail for good with "same file". Their commands don't run, and the file stays as it
was. Hard links are separate files, and links that are changed later aren't checked.

These symbolic links are refused, so give the real path in their place:
- any link on the way to the socket that's inside /tmp, `$TMPDIR` or a batch's results folder
- a link to the plan that leads out of the results folder, unless it stays inside /tmp or `$TMPDIR`
- a link inside /tmp or `$TMPDIR` that leads out of it, to the plan, a result, the results folder or
  `$TMPDIR`
- a result that's a link to /dev/null, or in a batch, to /dev/stdout

### Failures in the summary
A report that was sent every row counts as supplied, and toward passes saved, even if it or its
command then fails. Each try of a lone report counts as a report of its own, supplied or dropped. A
batch's report counts just once, and as waiting after a failed pass. A failed pass counts in passes
run and rows exported, but the tries that it fails count for nothing in passes saved.

## Where to read more
NOTES.md has the rules that must always hold, and the finer ones that this page leaves out.
ARCHITECTURE.md shows a programmer the processes, the code and the tests.
