// EDITOR_TOKENS=NAME:TOKEN,… manuals --listen HOST:PORT [--data DIR]
//
// A full-text search server for aircraft manuals. README.md describes its protocol.
import cli
import net
import system
import tasks
import server/config
import server/listener
import server/saved_state
import ./calls { Calls }
import ./jobs
import ./restored { Restored }
import ./revisions
import ./session
import ./state { database }
import ./talk

// A revision is only ever published by `index`, which checks that it wasn't canceled.
claim never uses state.publish except [jobs.run_index]
claim never uses state.set_aircraft except [session.Session.answer]
claim never uses saved_state.Database.change except [state.publish, state.set_aircraft]

// A revision that can be searched comes from a call of `index`, or from what one saved.
claim never uses revisions.index except [jobs.run_index, state.index_saved_manuals]

// These are the only sources of replies.
claim never uses Calls.add_notice except [jobs.notify]
claim never uses Calls.finish except [jobs.run, talk.handle_line]

data Options is cli.Cli {
  listen: net.Address,  // where clients connect
  data: cli.File?,      // the folder that holds the library (data by default)
}

fn serve(address: net.Address, editors: config.Tokens) {
  has_listened = listener.serve(
    address.host,
    address.port,
    talk.options,
    port => Console.line("listening on {address.line_with_port(port)}"),
    connection => talk.handle_connection(edit connection, editors),
    talk.send_goodbye,
  )
  if not has_listened { tasks.quit(1) }
}

fn main() {
  system.private_file_modes()
  options = cli.read<Options>("manuals")
  editors = config.tokens_from_env("EDITOR_TOKENS")
  folder: Path = options.data?.path() else "data"
  with saved_state.Store = database.open_in(folder, state.options) {
    with Restored = state.index_saved_manuals() {
      database.upkeep().run(() => serve(options.listen, editors))
    }
  }
}
