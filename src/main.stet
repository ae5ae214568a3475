// valves --listen HOST:PORT
//
// Serves Guaranteed Good Valves, a trading game that players reach with any line-by-line client.
import cli
import net
import tasks
import server/listener
import ./game { Game }
import ./hall { Hall, Shared }
import ./market { Market }
import ./seats { Seats }
import ./talk
import ./wording
import ./workshop { Workshop }

// A game's views, traces and events each have one way out, whose claims say who gets them. A
// robot's view goes only to that robot, and the reckoning only into the game's ending.
claim never uses Game.view except [Workshop.show, Workshop.play_for_robot]
claim never uses Game.trace except [Workshop.show_trace]
claim never uses wording.event except [Workshop.report]
claim never uses Game.reckoning except [Workshop.finish_game]

// And these are the only ways to make a move, or to take over a seat.
claim never uses Game.trade except [Workshop.obey, Workshop.play_for_robot]
claim never uses Game.work except [Workshop.obey, Workshop.pass_for_player, Workshop.play_for_robot]
claim never uses Workshop.obey except [Hall.obey]
claim never uses Workshop.rejoin except [Hall.rejoin]
claim never uses Seats.reconnect except [Workshop.rejoin]

// Valves and coins only move in a trade or a job, whose claims say whose they may be.
claim never uses Market.sell except [Game.trade]
claim never uses Market.deliver except [Game.work]
claim never uses Market.condemn except [Game.work]
claim never uses Market.settle except [Game.work]

data Options is cli.Cli {
  listen: net.Address,  // where players connect
}

// The exit code is 2 for a bad option, and 1 for any other failure.
fn main() {
  Options { listen: address } = cli.read<Options>("valves")
  with Shared = hall.new() {
    has_listened = listener.serve(
      address.host,
      address.port,
      talk.options,
      port => Console.line("listening on {address.line_with_port(port)}"),
      connection => talk.handle_connection(edit connection),
      talk.send_goodbye,
      background: hall.keep_time,
    )
    if not has_listened { tasks.quit(1) }
  }
}
