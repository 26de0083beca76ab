// temper --listen HOST:PORT --recipes FILE [--data DIR]
//
// Guides chocolate tempering machines through their recipes. README.md has the protocol.
import cli
import net
import settings
import system
import tasks
import server/listener
import server/saved_state
import server/store
import ./overshoots
import ./progress
import ./recipe { Recipes }
import ./state { database }
import ./talk
import ./unsaved { Unsaved }

data Options is cli.Cli {
  listen: net.Address,  // where machines connect
  recipes: cli.File,    // the JSON file of recipes
  data: cli.File?,      // the folder that holds the batches (data by default)
}

// The store's rules can't see requests, so they'd let a dropped connection end its batch, or a new
// request make up readings. These leave one way to do each, and its claims tie it to its request.
// `look_at` has claims that it changes nothing, and `overshoots.save` that it saves only an
// overshoot that has arrived.
claim never uses progress.Progress.after except [talk.record, talk.look_at, overshoots.save]
claim never uses talk.record except [talk.Session.respond]
claim never uses state.State.end except [talk.end]
claim never uses talk.end except [talk.Session.respond]
claim never uses talk.Session.respond except [talk.handle_connection]

claim never uses Unsaved except [
  talk.open,
  talk.record,
  talk.end,
  talk.look_at,
  overshoots.save_all,
]

// Nothing else removes a batch. The store's own code is let off, since it has tables of its own.
claim never uses store.Table.remove except [
  state.State.end,
  saved_state.Store,
  saved_state.run_maintenance,
]

claim never uses store.Table.remove_range except [saved_state.Store, saved_state.run_maintenance]
claim never uses store.Table.clear except [saved_state.Store, saved_state.run_maintenance]

fn run_listener(address: net.Address, recipes: Recipes) {
  has_listened = listener.serve(
    address.host,
    address.port,
    talk.options,
    port => Console.line("listening on {address.line_with_port(port)}"),
    connection => talk.handle_connection(edit connection, recipes),
    talk.send_goodbye,
    background: overshoots.keep_saving,
  )
  if not has_listened { tasks.quit(1) }
  overshoots.save_all()  // The disk may have come back since the last try.
}

fn main() {
  system.private_file_modes()  // so that this machine's other users can't read what it saves
  options = cli.read<Options>("temper")
  recipes = settings.json_file<Recipes>(options.recipes.path())
  with saved_state.Store = database.open_in(options.data?.path() else "data"),
      Unsaved = unsaved.Readings.new() {
    database.upkeep().run(() => run_listener(options.listen, recipes))
  }
}
