// encounters --listen HOST:PORT [--data DIR]
//
// Searches animal collar tracks for meetings. README.md describes the protocol. The variable
// TOKENS lists the customers, as in "ann:TOKEN,bo:TOKEN".
import cli
import net
import system
import tasks
import server/config
import server/listener
import server/saved_state
import server/saved_state_disk
import ./admission { Roster, SignedIn }
import ./state { database, Quota }
import ./sweeper
import ./talk

data Options is cli.Cli {
  listen: net.Address,  // where clients connect
  data: cli.File?,      // the folder that holds the tracks (data by default)
}

fn serve(address: net.Address, tokens: config.Tokens, listening: listener.Options, quota: Quota) {
  has_listened = listener.serve(
    address.host,
    address.port,
    listening,
    port => Console.line("listening on {address.line_with_port(port)}"),
    connection => talk.handle_connection(edit connection, tokens, quota),
    talk.send_goodbye,
    background: sweeper.run,
  )
  if not has_listened { tasks.quit(1) }
}

// The tests pass limits that are small enough to reach.
fn run(listening: listener.Options, quota: Quota) {
  system.private_file_modes()  // so that this machine's other users can't read the tracks
  options = cli.read<Options>("encounters")
  tokens = config.tokens_from_env("TOKENS")
  data: Path = options.data?.path() else "data"
  roster = Roster(admission.count_places(listening), tokens.names().size)
  with saved_state.Store = saved_state_disk.open_in(database, data), SignedIn = take roster {
    database.upkeep().run(() => serve(options.listen, tokens, listening, quota))
  }
}

fn main() { run(talk.options, Quota {}) }
