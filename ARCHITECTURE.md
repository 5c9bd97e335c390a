# How the program is put together
One executable plays several parts, and src/main.stet picks the part from its arguments. This page
shows the processes, what they tell each other, and where their code and their tests are.

## The processes
The user starts the server, lone reports and batches. Each line down is a child process.

```
server <------------- lone report          batch
  |  ^                    |                  |
  |  |                    |                  |  one for each row of the plan
  |  +--------------------|------------ batch's report
  |                       |                  |
export                 helper             helper      only if the report has a command
                          |                  |
                       command            command
```

| Process | Started as | Its main module | Its job |
|-|-|-|-|
| server | `serve` | server.stet | It runs the export, and sends each report its rows. |
| lone report | `report` | lone_report.stet | It makes and publishes one result. |
| batch | `batch` | batch.stet | It starts a plan's reports, and prints their table. |
| batch's report | `batch-report` | batch_report.stet | It saves one of a batch's results. |
| helper | `--keep-command` | helper.stet | It stops a command, even if its report is killed. |

Three lesser kinds of process come and go. Stet puts one above each export and command, to track all
that they start. A batch runs `batch-link` to see where a link leads (destination.stet). A helper
runs /bin/sh to hold a pipe open while it stops a pipeline (stages.stet).

## What they tell each other
| From | To | Through | Messages | Defined in |
|-|-|-|-|-|
| a report or a batch | the server | the socket | `Call` | protocol.stet |
| the server | a report | the socket | `Delivery` | outbox.stet |
| the server | a batch | the socket | `Admission` | lobby.stet |
| a batch's report | the batch | standard output | `News` | batch_report_protocol.stet |
| a report | its helper | file 3 | `Order` | helper_protocol.stet |
| a helper | its report | file 3 | `Failure` | helper_protocol.stet |

A batch opens a connection to the server for each of its reports, and hands it to that report. A
report writes the rows straight to its command's pipe, so they never pass through the helper. A
batch stops its reports by a signal, and signals.stet says what a signal does to each process.

## Which modules run where
For a child process X, X.stet runs in the child, and X_handle.stet runs in its parent.

- **The server:** server.stet is the event loop. lobby.stet seats batches, exporter.stet runs the
  export, and export_format.stet parses it. scan.stet decides who gets which rows, with
  scan_report.stet, progress.stet, pass.stet and row_hash.stet. backlogs.stet and backlog.stet keep
  the rows of slow reports.
- **Both kinds of report:** report.stet makes a draft of the result, from the rows that feed.stet
  reads. command_run.stet runs the command, through helper_handle.stet.
- **The batch:** plan.stet reads the plan, destination.stet finds names that share a file, and
  batch_report_handle.stet follows each report. batch_outcome.stet runs in its reports too.
- **The helper:** stages.stet stops the command's processes, and cleanup_time.stet counts their
  time.
- **No process:** csv_spec.stet and standing.stet are only for proofs. Keep them and the slow model
  in scan_model.tests apart from the code that they check, or one slip would change both.

The other modules are small, and shared.

## Where the tests are
- src/X.tests tests the module X.
- src/end_to_end/ runs the whole program on a simulated machine, with a file for each subject. What
  those share is in helpers.tests, fake_exports.tests and fake_commands.tests.
- test/ has scripts that run the built program with real processes, and they share helpers.sh. Those
  named stop_*.sh are about stopping: the export, a lone report, a batch, a command's input and a
  command's cleanup.
- slow/ has scripts that take too long for the gate, and are run by hand.
