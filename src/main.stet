// RUNWAY_TOKEN=… runway --listen HOST:PORT [--data DIR]
//
// A console that matches a charity's services to its donated credits. README.md has the commands.
import cli
import net
import system
import tasks
import server/config
import server/listener
import server/saved_state
import ./state { database }
import ./talk

data Options is cli.Cli {
  listen: net.Address,  // where clients connect
  data: cli.File?,      // the folder that holds the books (data by default)
}

fn serve(address: net.Address, tokens: config.Tokens) {
  // A client reaches the books only through `respond`, and only from where its token is checked.
  claim never uses saved_state.Store except [talk.respond]
  claim never uses talk.respond except [talk.handle_connection]

  has_listened = listener.serve(
    address.host,
    address.port,
    talk.options,
    port => Console.line("listening on {address.line_with_port(port)}"),
    connection => talk.handle_connection(edit connection, tokens),
    talk.send_goodbye,
  )
  if not has_listened { tasks.quit(1) }
}

fn main() {
  system.private_file_modes()  // so that this machine's other users can't read the books
  options = cli.read<Options>("runway")
  tokens = config.token_from_env("RUNWAY_TOKEN", "administrator")
  folder: Path = options.data?.path() else "data"
  with saved_state.Store = database.open_in(folder) {
    database.upkeep().run(() => serve(options.listen, tokens))
  }
}
