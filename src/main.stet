// it-was-this-big --listen HOST:PORT
//
// Serves a deduction game about fish stories to line-by-line TCP clients.

import cli
import net
import tasks
import server/listener
import ./reunion { Shared }
import ./talk

data Options is cli.Cli {
  listen: net.Address,  // where players connect
}

// The exit code is 2 for a bad option, and 1 for any other failure.
fn main() {
  Options { listen: address } = cli.read<Options>("it-was-this-big")
  with Shared = reunion.new() {
    has_listened = listener.serve(
      address.host,
      address.port,
      talk.options,
      port => Console.line("listening on {address.line_with_port(port)}"),
      connection => talk.handle_connection(edit connection),
      talk.send_goodbye,
      background: reunion.keep_time,
    )
    if not has_listened { tasks.quit(1) }
  }
}
