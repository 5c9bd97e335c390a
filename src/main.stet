// sharescan: runs one slow export for all the reports that are waiting for it. See README.md.
// ARCHITECTURE.md shows its processes, and what they tell each other.
import cli
import io
import net
import ./batch
import ./batch_report
import ./client
import ./columns { ColumnList }
import ./destination
import ./exporter
import ./helper
import ./lone_report
import ./open_files
import ./outbox
import ./plan
import ./progress
import ./retry { Retries }
import ./scan { Request }
import ./scan_report
import ./server
import ./signals
import ./user_command { UserCommand }

// The functions after `except` have claims about these calls, so nothing may go around them.
claim never uses scan.Scan.end_pass except [exporter.Exporter.feed]
claim never uses progress.Progress.end_pass except [scan.Scan.end_pass]
claim never uses outbox.Outbox.send_complete except [scan_report.Report.announce_if_complete]
claim never uses outbox.Outbox.take_all except [scan.Scan.take_deliveries]

// Lets reports share the passes of one slow export.
data Options {
  socket: cli.File,  // the Unix socket where the server listens
  action: Action,
}

type Action =
  | serve(ServeOptions)               // run the export whenever reports need it
  | report(ReportOptions)             // get every row of the export once
  | batch(BatchOptions)               // run a plan of reports, all on the same rows
  | summary                           // show how many passes have been saved
  | batch_report(BatchReportOptions)  // (only for batch, which runs this for each of its reports)
  | batch_link(BatchLinkOptions)      // (only for batch, which runs this to see where a link leads)

data ServeOptions {
  gather: Gather = 250ms,  // how long to wait for more reports before each pass
  stall: Stall = 1h,       // how long the export may print nothing, before its pass fails
  // the room in $TMPDIR for all slow reports' rows, in millions of bytes
  backlog: Megabytes = 2000,
  export: cli.Setting,  // the program that prints the CSV
  arguments: cli.Rest,
}

data ReportOptions {
  columns: ColumnList?,  // the columns that it wants, as in id,grade (default: all)
  ordered: Bool,         // wait for a fresh pass, to get the rows in order
  out: cli.File?,        // where to save the result (default: print it)
  retries: Retries = 0,  // how often to try again if its pass or its command fails
  command: List<Text>,   // after --, a command that reads the CSV and prints the result
}

data BatchOptions {
  out: cli.File,         // where to save each result, under its report's name
  retries: Retries = 0,  // how often each report may try again, if its pass or its command fails
  plan: cli.File,        // a CSV file with the header name,columns,ordered,command
}

data BatchReportOptions {
  name: Text,
  columns: ColumnList?,
  out: cli.File,
  retries: Retries,
  shell_command: Text?,
}

data BatchLinkOptions { out: cli.File }

type Gather = Duration where it >= 0s, "can't be negative"
type Stall = Duration where it > 0s, "has to be above zero"
type Megabytes = Int where it >= 1, "has to be at least 1"

Options is cli.Cli { socket as "-s --socket PATH", action as "COMMAND" }

ServeOptions is cli.Cli {
  gather as "--gather TIME",
  stall as "--stall TIME",
  backlog as "--backlog MB",
  export as "EXPORT",
  arguments as "ARGUMENT"
}

ReportOptions is cli.Cli {
  columns as "-c --columns NAMES",
  out as "-o --out FILE",
  retries as "--retries N",
  command as "PROGRAM"
}

BatchOptions is cli.Cli {
  out as "-o --out FOLDER", retries as "--retries N", plan as "PLAN"
}

fn serve(socket: Path, options: ServeOptions) {
  export = UserCommand { program: options.export.text(), arguments: options.arguments.texts() }
  settings = server.Settings {
    export,
    gather: options.gather,
    stall: options.stall,
    backlog_bytes: i128(options.backlog) * 1_000_000,
    max_clients: open_files.max_clients(),
  }

  (summary, _) = signals.until_stopped(:brief, () => {
    listener = net.listen_at(socket)
    Log.line("listening at {socket.display()}")
    server.serve(listener, settings)
  })

  io.write_stdout(summary.lines())
}

fn run_report(socket: Path, options: ReportOptions) {
  command =
    options.command.first().map(program => UserCommand { program, arguments: options.command[1..] })
  request = Request { columns: columns.wanted_by(options.columns), is_ordered: options.ordered }
  out = options.out?.path()
  lone_report.run(socket, request, command, out, options.retries) catch signals.Interrupted(_) {}
}

fn run_batch(socket: Path, options: BatchOptions) -> u8 {
  reports = plan.parse(io.read(options.plan.path())) catch e {
    return io.report(2, "sharescan: {e}")
  }

  folder = options.out.path()
  (outcomes, received) =
    signals.until_stopped(:endless, () => batch.run(socket, folder, reports, options.retries))

  // Its commands have gone, so a signal may now limit its time, in case nobody reads the table.
  signals.finish_with(received, () => io.write_stdout(batch.table_of(reports, outcomes)))
  if outcomes.all(outcome => outcome is :saved(_)) { 0 } else { 1 }
}

fn run_batch_report(options: BatchReportOptions) {
  job = batch_report.Job {
    name: options.name,
    columns: options.columns,
    command: options.shell_command.map(line => {
      UserCommand { program: "/bin/sh", arguments: ["-c", line] }
    }),
    out: options.out.path(),
    retries: options.retries,
  }

  _ = signals.until_stopped(:endless, () => batch_report.run(job))
}

fn run(options: Options) -> u8 {
  socket = options.socket.path()
  match options.action {
    :serve(serve_options) => serve(socket, serve_options)
    :report(report_options) => run_report(socket, report_options)
    :batch(batch_options) => return run_batch(socket, batch_options)
    :batch_report(report_options) => run_batch_report(report_options)
    :batch_link(link) => destination.print_for_link(link.out.path())
    :summary => io.write_stdout(client.ask_for_summary(socket).lines())
  }

  0
}

fn main() -> u8 {
  if helper.is_this_process() { return helper.run() }

  options = cli.read<Options>("sharescan", reject_repeats: true) catch e { return cli.report(e) }
  run(options) catch e { io.report(1, "sharescan: {e}") }
}
