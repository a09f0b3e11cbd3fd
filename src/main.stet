// reveal --listen HOST:PORT [--data DIR] [--cert FILE --key FILE]
//
// An introduction relay. Two anonymous callers deposit facts with conditions, and it reveals those
// whose conditions can be met together. README.md describes the protocol.
import cli
import net
import system
import tasks
import tls { Tls }
import server/config
import server/listener
import server/mailbox
import server/saved_state
import ./goodbye
import ./removals
import ./saving { database }
import ./state { State }
import ./talk

data Options is cli.Cli {
  listen: net.Address,  // where callers and the office connect
  data: cli.File?,      // the folder that holds the introductions (data by default)
  cert: cli.File?,      // a certificate chain in PEM, to serve over TLS
  key: cli.File?,       // that certificate's private key
}

// **A connection that was replaced changes nothing,** since each change checks that for itself.
// These four are here, and not with the others in talk.stet, for two reasons. Only a claim at the
// top of main's file can say `inside`, which ties the check to the same change. And only here does
// one also cover the withdrawals that main's own task makes.
claim before State.say(_, _, _) inside saving.change { State.is_replaced returned false }

claim before State.offer(_, _, _, _, _) inside saving.change { State.is_replaced returned false }

claim before State.withdraw(_, _, _) inside saving.change { State.is_replaced returned false }

claim before State.confirm(_, _, _) inside saving.change { State.is_replaced returned false }

// The exit code is 2 for a bad setting, 3 if the data is in use, 4 if it's damaged, and 1 for any
// other failure.
fn main() {
  system.private_file_modes()  // so that this machine's other users can't read the hidden values
  options = cli.read<Options>("reveal")
  office_tokens = config.token_from_env("OFFICE_TOKEN", "office")
  identity = load_identity(options)
  folder: Path = options.data?.path() else "data"
  with saved_state.Store = database.open_in(folder, saved_state.Options {}),
      removals.Waiting = mailbox.new() {
    removals.check_memory_limit()
    database.upkeep().run(() => {
      tasks.cancel_when(() => serve(options.listen, identity, office_tokens), removals.serve)
    })
  }
}

fn load_identity(options: Options) -> tls.Identity? {
  match (options.cert, options.key) {
    (some(cert), some(key)) => config.load_identity(cert.path(), key.path())
    (none, none) => none
    else => fail cli.invalid("reveal", "--cert and --key go together")
  }
}

fn serve(address: net.Address, identity: tls.Identity?, office_tokens: config.Tokens) {
  has_listened = listener.serve(
    address.host,
    address.port,
    talk.options,
    port => Console.line("listening on {address.line_with_port(port)}"),
    connection => {
      if identity is some(ours) {
        connection.start_tls(socket => Tls.accept(socket, ours, [], none) is :secured)
      }

      talk.handle_connection(edit connection, office_tokens)
    },
    goodbye.send_for_listener,
  )
  if not has_listened { tasks.quit(1) }
}
