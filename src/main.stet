// sharescan: runs one slow export for all the reports that are waiting for it. See README.md.
import cli
import io
import net
import sockets
import unix
import ./client
import ./command { UserCommand }
import ./server

// Lets reports share the passes of one slow export.
data Options {
  socket: cli.File,  // the Unix socket where the server listens
  action: Action,
}

type Action =
  | serve(Serve)  // run the export whenever reports need it
  | summary       // show how many passes have been saved

data Serve {
  export: cli.Setting,  // the program that prints the CSV
  arguments: cli.Rest,
}

Options is cli.Cli { socket as "-s --socket PATH", action as "COMMAND" }
Serve is cli.Cli { export as "EXPORT", arguments as "ARGUMENT" }

const stop_signals: [unix.SignalKind] = [:int, :term, :hup]

// After a signal, the work needs long enough to stop the programs that it started.
const time_to_stop = command.grace * 3

fn serve(socket: Path, options: Serve) {
  export = UserCommand { program: options.export.text(), arguments: options.arguments.texts() }
  (summary, _) = sockets.until_signal(stop_signals, time_to_stop, () => {
    listener = net.listen_at(socket)
    Log.line("listening at {socket.display()}")
    server.serve(listener, export)
  })

  io.write_stdout(summary.lines())
}

fn run(options: Options) {
  socket = options.socket.path()
  match options.action {
    :serve(serve_options) => serve(socket, serve_options)
    :summary => io.write_stdout(client.ask_for_summary(socket).lines())
  }
}

fn main() -> u8 {
  options = cli.read<Options>("sharescan") catch e { return cli.report(e) }
  run(options) catch e { return io.report(1, "sharescan: {e}") }

  0
}
