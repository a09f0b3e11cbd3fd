// reveal --listen HOST:PORT [--data DIR]
//
// An introduction relay. Two anonymous callers deposit facts with conditions, and it reveals those
// whose conditions can be met together. README.md describes the protocol.
import cli
import net
import system
import tasks
import server/config
import server/listener
import server/saved_state
import ./state { database }
import ./talk

data Options is cli.Cli {
  listen: net.Address,  // where callers and the office connect
  data: cli.File?,      // the folder that holds the introductions (data by default)
}

// The exit code is 2 for a bad setting, 3 if the data is in use, 4 if it's damaged, and 1 for any
// other failure.
fn main() {
  system.private_file_modes()  // so that this machine's other users can't read the hidden values
  options = cli.read<Options>("reveal")
  office_tokens = config.token_from_env("OFFICE_TOKEN", "office")
  folder: Path = options.data?.path() else "data"
  with saved_state.Store = database.open_in(folder, saved_state.Options {}) {
    database.upkeep().run(() => serve(options.listen, office_tokens))
  }
}

fn serve(address: net.Address, office_tokens: config.Tokens) {
  has_listened = listener.serve(
    address.host,
    address.port,
    talk.options,
    port => Console.line("listening on {address.line_with_port(port)}"),
    connection => talk.handle_connection(edit connection, office_tokens),
    talk.send_goodbye,
  )
  if not has_listened { tasks.quit(1) }
}
