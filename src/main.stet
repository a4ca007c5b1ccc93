// lakes --listen HOST:PORT [--turn-time 5m]
//
// Serves Lakes in Giant Footprints to players with a plain line-by-line client.

import cli
import net
import tasks
import server/listener
import ./hall { Shared }
import ./talk

type TurnTime = Duration where it >= 1s, "has to be at least 1s"

// Serves the board game Lakes in Giant Footprints over TCP.
data Options is cli.Cli {
  listen: net.Address,       // where players connect
  turn_time: TurnTime = 5m,  // how long a player may think before their turn is passed
}

// The exit code is 2 for a bad option, and 1 for any other failure.
fn main() {
  Options { listen: address, turn_time } = cli.read<Options>("lakes")
  with Shared = hall.new() {
    has_listened = listener.serve(
      address.host,
      address.port,
      talk.options,
      port => Console.line("listening on {address.line_with_port(port)}"),
      connection => talk.handle_connection(edit connection),
      talk.send_goodbye,
      background: () => hall.keep_games_moving(turn_time),
    )
    if not has_listened { tasks.quit(1) }
  }
}
