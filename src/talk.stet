// Handles one machine's connection. A request is answered only once its effect is on disk.
import error
import net
import server/listener
import server/rules
import ./protocol
import ./recipe { Recipes }
import ./refusal { Refusal }
import ./state { database }

const max_line_size = 256

pub const options: listener.Options = listener.Options {
  idle_timeout: 10m,
  request_read_timeout: 30s,
  shutdown_timeout: 4s,
  files_per_connection: 0,
}

pub fn handle_connection(edit connection: listener.Connection, recipes: Recipes) {
  loop {
    connection.mark_idle()  // A shutdown doesn't wait for a connection that is between requests.
    line = connection.read_line(max_line_size)
    reply = respond(line, recipes) catch e {
      match e {
        // The client may be speaking another protocol, so its later lines mustn't run as commands.
        Refusal(:unknown_command) => return connection.send("ERR {Refusal.unknown_command.word}\n")
        Refusal(refusal) => "ERR {refusal.word}"
        error.Error(failure) => {
          Log.line("can't save a change: {failure}")
          return connection.send("ERR not-saved\n")
        }
      }
    }

    connection.send("{reply}\n")
  }
}

fn respond(line: [u8], recipes: Recipes) -> Text {
  match protocol.parse(line) {
    :batch(name, recipe_name) => {
      database.change(rules.no_caller(), (state, _) => state.open(name, recipe_name, recipes))
      "OK"
    }
  }
}

// The listener calls this whenever a connection ends, unless handle_connection returned normally.
pub fn send_goodbye(socket: net.Conn, reason: listener.EndReason) {
  match reason {
    :full => _ = Net.write(socket, "ERR busy\n")
    :too_long => _ = Net.write(socket, "ERR too-long\n")
    :draining | :idle | :stopped(_) | :closed | :aborted => {}
  }
}
