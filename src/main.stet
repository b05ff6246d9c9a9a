// bell --listen HOST:PORT [--turn-seconds N]
//
// Serves The Bell Under the Lake to players who connect with a plain line-by-line client.

import cli
import net
import tasks
import server/listener
import ./state { Shared }
import ./talk

// A player who is silent for an hour is disconnected, so a turn has to be shorter than that.
type TurnSeconds = Int where 1 <= it <= 1800

data Options is cli.Cli {
  listen: net.Address,             // where players connect
  turn_seconds: TurnSeconds = 90,  // how long a turn waits for orders
}

// The exit code is 2 for a bad option, and 1 for any other failure.
fn main() {
  Options { listen: address, turn_seconds } = cli.read<Options>("bell")
  with Shared = state.new(Duration.from_seconds(turn_seconds)) {
    has_listened = listener.serve(
      address.host,
      address.port,
      talk.options,
      port => Console.line("listening on {address.line_with_port(port)}"),
      connection => talk.handle_connection(edit connection),
      talk.send_goodbye,
      background: state.keep_time,
    )
    if not has_listened { tasks.quit(1) }
  }
}
