# Reviews

## 2027-01-08, at 950f0c7
Two bugs. Neither one prints or saves a wrong result.

### Bug 1: one bad try can cost a batch's report two retries
Serve this export:

```sh
echo >> passes; n=$(wc -l < passes)
case $n in
  1) printf '#version 7\nid\n1\n'; sleep 1; seq 2 200000 ;;
  2) printf '#version 8\nid\n'; exit 1 ;;
  *) printf '#version 8\nid\n'; seq 200000 ;;
esac
```

Start a lone `report`, and 0.6 s later, so that it joins midway, `batch --retries 1` with this plan:

```
name,columns,ordered,command
plain,,,
locked,,,[ -e tried ] || { touch tried; sleep 5; exit 3; }; wc -l
```

- **Right:** both are `ok`. Pass 2 failed during `locked`'s first try, and nothing failed after that
  try. NOTES.md says that a pass which fails meanwhile "uses up no second retry", and that starting
  over doesn't use one up. With version 7 throughout, both are `ok`.
- **Seen, 3 times out of 3:** exit 1, with `plain,ok,200000,8,` and
  `locked,failed,,,the export exited with code 1`. Its retry was spent on a pass that had failed
  over 4 s earlier, although pass 3 had ended well.

It also happens with no change of version, if the export is large. Serve this one with
`--backlog 4000`, and run `batch --retries 1` with just `locked`, sleeping for 15 s in place of 5:

```sh
echo >> passes; echo id; yes $(printf %0999d 1) | head -n 1500000; [ $(wc -l < passes) -gt 1 ]
```

Pass 1 has failed and pass 2 has ended before the command first fails, and yet the table has the
same `failed` row. A similar run was `ok` with 300,000 rows.

### Bug 2: a later stage of a command's pipeline can see its input end early
Serve `printf 'id\n1\n'; sleep 2; exit 1`, and do either of these:
- Run `report -- sh -c 'cat | timeout 60 wc -l > seen'`, and send the report SIGKILL after 1 s.
- Run `report -- sh -c 'cat | (trap "" TERM; wc -l > seen)'`, and let the pass fail. That stage
  stands for any program that finishes its work on SIGTERM.

Then:
- **Right:** `seen` stays empty, as it does in both cases without the `cat |`. Rule 5 in NOTES.md
  says that a command "only sees its input end after the last row, even if the report is killed".
- **Seen, every time:** `seen` holds `2`. The report publishes nothing, but a stage that mails or
  loads its input when that ends would act on part of the rows. A batch's commands do the same, the
  first on SIGKILL and the second on SIGTERM. A plain `cat | wc -l` never did, in 90 runs.

### For the owner to decide
Each of these was seen. Gaps that you've settled, such as `head`, aren't listed again.
1. **Should a failure inside a pipeline fail the report?** A plan's command
   `(sed -n 1,2p; exit 3) | sort` is `ok` with 3 rows, isn't tried again, and saves a result with
   one row, since `/bin/sh` only gives the last stage's code. An export such as `dump | filter` can
   pass off part of its rows as all of them in the same way. README.md doesn't warn of this.
2. **May `--retries` fail a batch that would succeed without it?** With files limited to 1 MB,
   `wc -l` on a million rows is `ok` with `--retries 0`. With `--retries 1` it fails for good, since
   the copy of its rows can't be kept, although it needed no retry.
3. **Should a batch's report need the server once it has every row?** If the server is stopped then,
   a report whose command fails says "trying again", and ends with "its answer is incomplete".
4. **Should a lone report survive a final failure that it never heard of?** One whose server was
   killed and replaced during the 1 s wait succeeded. So did one that was dropped as too far behind,
   and whose command then failed. A batch's report fails for good in both cases.
5. **Should tries of a failing command count as passes saved?** Two lone reports with `--retries 5`
   and a command that always fails produce nothing, in 6 passes. The summary says "passes saved: 6".

### What else was tried, and was right
- The ticket's cases, odd values of `--retries`, and commands that are missing, killed, stop early
  or leave a process behind. 100 retries under `ulimit -n 32` make just 101 tries.
- 360 random lone reports and batches, eight at a time, with flaky commands. The exports changed,
  failed, stalled or printed bad rows, and one server had `ulimit -n 40`. All 680 results had each
  row of one version once, each batch's agreed, and no report was tried too often.
- CSV with CRs, NULs, byte-order marks, blank lines, stray quotes and `#version` in a cell. Folder
  names with newlines or invalid UTF-8. Output to devices, pipes and links. Closed standard streams,
  ignored signals, and a report as another's command.
- 20 million rows, a 300 MB cell, 200,000 columns, and a batch of 3,000 through two failed passes,
  each within 5 s. SIGTERM stopped a batch of 504 retrying reports within 0.1 s.

## 2027-01-08, a second review, at d173649
The code is the same, so all of the above is still open, and the numbers go on from there. This one
looked at load, links, terminals and what a command inherits. Three more bugs, of which only the
first costs a result.

### Bug 3: a large batch fails healthy reports at random, and doesn't try them again
On 4 cores, serve `echo id; sleep 5; seq 3`, with a hard `ulimit -n` of 20,000, and run:

```sh
{ echo name,columns,ordered,command; seq -f 'r%g,,,wc -l' 1500; } > plan.csv
sharescan batch -s scan.sock -o results --retries 3 plan.csv
```

- **Right:** all are `ok`. The batch is well within README.md's limit, and no pass or command fails.
  A report has no time limit, and by rule 7, a slow one doesn't spoil another.
- **Seen, in 3 runs out of 5:** 1, 88 and 225 reports ended as
  `failed,,,couldn't stop the helper for the report's command`. None said "trying again".

Smaller batches do it too if their commands keep the cores busy, though less often. With 200 of
`awk 'END{for(i=0;i<1e7;i++)s+=i; print NR}'` on the ticket's small export, 25 failed, in 1 run out
of 6. With 500 of `sort | gzip | wc -c` on 200,000 rows, one did. It wasn't seen with 100 or fewer.

### Bug 4: a batch refuses a good plan that's a link in its results folder
Put a valid plan in `plans/plan.csv`, and run:

```sh
mkdir job; ln -s ../plans/plan.csv job/plan.csv
sharescan batch -s scan.sock -o job job/plan.csv
```

- **Right:** the batch runs, as it does from the same link with another `-o`. The plan can be read,
  and NOTES.md only refuses links inside /tmp or `$TMPDIR`. This was in neither.
- **Seen, every time:** exit 2, with `"job/plan.csv": access is denied`, and advice to edit
  package.stet. Likewise, if `-s` names a link in the `-o` folder, the batch exits with 1 and "can't
  reach the server", although a lone report connects through that link.

### Bug 5: a signal takes 6 s to stop a lone report that's waiting on its output
Serve `echo id; seq 200000`, and do either of these:
- Run `mkfifo pipe` and `report -o pipe`, with no reader, and send SIGINT, SIGTERM or SIGHUP.
- Run `report > >(sleep 10)`, and send SIGTERM after 1 s.

Then:
- **Right:** the ticket says that "a signal stops a report at once". NOTES.md only allows time for
  stopping a command, or a batch's reports, and there's neither here.
- **Seen, every time:** it ends 6 s later, with "the grace period after a signal ran out".

### For the owner to decide
6. **Should a command get the open files that its report inherited?** It doesn't, and no page says
   so. So `report -- grep -f <(echo A)` fails, and a command that doesn't check gives a wrong
   result. On the small export, this exits with 0 and keeps row 2, which it drops after `report |`:
   ```sh
   report -c id -- awk -v f=<(echo 2) 'BEGIN { while ((getline id < f) > 0) x[id] } !($1 in x)'
   ```
   If such a pipe were passed on, though, a second run of the command would find it empty.
7. **May two of a batch's names lead to one file?** If `results/z` is a link to `x`, both `x` and
   `z` are `ok`, and one's result silently replaces the other's.
8. **Should the rule on links name the others that fail?** Inside /tmp, a link to the socket is
   refused, and so is one that leads out to the plan. Elsewhere too, a result can't be a link to
   /dev/null. A batch's result that's a link to /dev/stdout is printed nowhere, and fails with "the
   report didn't say how it ended", though `--out` prints through the same link.

### What else was tried, and was right
- 400 random exports, printed a few bytes at a time, with quotes, line breaks and byte-order marks
  in their cells. All 800 results matched by Python's CSV reader, 89 of them after wrapping around.
- On a terminal: Ctrl-C, Ctrl-Z and `fg`, and a command that reads it. A server suspended for longer
  than `--stall`, and a report suspended while its command exits. SIGKILL, SIGQUIT and SIGTERM to a
  whole process group, and a killed server whose export had used `setsid`.
- A command's variables, umask, signals and limit on files. It isn't given the server's connection.
- A second server while the first is suspended with a full queue, and `-s` naming an ordinary file.
  Both are refused, and harm nothing. A report as another server's export.
- A plan from a pipe, a results folder swapped during a batch, a result's mode and group, eight
  reports saving one file, and the program's file deleted between tries.
- A cell of 5 million lines took under 1 s. The server took 18 MB for 48 reports on 100 MB, and
  leaked no files over 3,000 passes.
