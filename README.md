# sharescan
Runs one slow export for all the reports that are waiting for it, and sends each only the columns
that it wants. A report that doesn't care about order joins a pass midway, and gets the rows that it
missed from the next one. An `--ordered` report waits for a fresh pass. The export only runs while
somebody needs it. It's for Linux.

## Running it
Build it with `stet release -o out/sharescan`. Then, from this folder:

```sh
PATH=$PWD/out:$PATH
sharescan serve -s /tmp/courses.sock -- examples/slow-export.sh &
server=$!
sleep 1

sharescan report -s /tmp/courses.sock --ordered -c student,grade -o /tmp/grades.csv &
sharescan report -s /tmp/courses.sock -c grade -- grep -cx A &
sleep 2
sharescan report -s /tmp/courses.sock -c course,student   # joins midway, and wraps around

sharescan summary -s /tmp/courses.sock                    # ends with "passes saved: 1"
kill $server
```

**The export** is any command that prints CSV in UTF-8, with a header, and exits with 0. Its first
line may be `#version TEXT`. If the version or the header changes between passes, a report that
straddles them starts over. So does one whose missed rows come back changed or in another order,
which is checked by SHA-256, so an export without a version is safe too.

**A report** gets a header and its rows as CSV. That's its result, unless there's a command after
`--`, which then reads them as they arrive, and prints the result. The result is printed, or saved
with `-o`, only once the report has succeeded. The exit code is 0 for success, 1 for a failure and 2
for a mistake in the command line.

**A report's command** has to take every byte from its pipe, and exit with 0 after its input has
ended. Whether it used those bytes can't be seen. So a command that stops early, such as `head`,
usually fails, but may succeed if one read took all that was left, as on a small export. To keep
just the first rows, use `sed -n 1,10p`, which reads to the end. To start over, a command is stopped
and run again, so it should be safe to repeat.

**The server** waits 250 ms before each pass, or `--gather TIME`, so that reports that are launched
together share it. It logs each pass, and prints the summary when it gets SIGINT, SIGTERM or SIGHUP.
Anyone who may write to the socket can read the export. Unfinished results, and rows that a slow
report hasn't read yet, take up room in `$TMPDIR`. NOTES.md has the finer rules.

## How far it's checked
**Proved,** of the scan's account of which row numbers each report has taken (src/progress.stet and
src/scan.stet):
- A report is only complete once it has taken each row number of the pass that it joined exactly
  once, counting those that it caught up on.
- An ordered report takes its rows in order, from the first.
- A report only takes rows under the version and the header that it joined with. It starts over if
  the next pass has others, or if the hash of the rows that it missed differs. It never starts over
  twice.
- A report that's reading is always at the running pass's next row, and is never left reading a
  pass that has been stopped.

It's also proved that a report's column names are matched to just those columns of the header, in
the order that it asked, and are refused only if one is missing or repeated there.

**Only tested** is all the rest: parsing, hashing and writing the rows, their way through sockets,
pipes and files, that every report finishes, starting and stopping the export, publishing only on
success, and the summary. The tests include random arrivals, changes and crashes, simulated disk
errors and power cuts, and real processes and signals, with 24 reports on a million rows.
