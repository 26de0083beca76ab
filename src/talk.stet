// Handles one machine's connection. A request is answered only once its effect is on disk.
import error
import net
import tasks
import server/listener
import server/rules
import server/saved_state
import ./name { BatchId, Name }
import ./progress { Reading }
import ./protocol
import ./recipe { Recipes, Seconds }
import ./refusal { Refusal }
import ./state { Answer, Opened, State, database }
import ./status { Status }
import ./unsaved { Unsaved }

const max_line_size = 256
const max_read_ahead = 8192  // This fits in the memory that the listener allows for a connection.
const max_at_one_time = 20   // More readings in a row than this mean that the clock has stopped.

pub const options: listener.Options = listener.Options {
  idle_timeout: 10m,
  request_read_timeout: 30s,
  shutdown_timeout: 4s,
  files_per_connection: 0,
}

// A connection remembers which batch its readings are for, and the highest time that it knows of:
// the one that its last BATCH was told, or any higher one that it has sent since.
type Session { batch: BatchId? = none, known: Seconds? = none, clock: MachineClock? = none }

// The time of the last reading since BATCH, and how many readings in a row have had it.
data MachineClock { at: Seconds, count: Int }

fn MachineClock.has_stopped(self) -> Bool { @count > max_at_one_time }

// Any error closes the connection. After a refused BATCH, the readings that follow would go to the
// wrong batch, and after an unknown command, the client may be speaking another protocol.
pub fn handle_connection(edit connection: listener.Connection, recipes: Recipes) {
  // No request is made up on the machine's behalf, such as an END when it hangs up.
  claim before Session.respond(_, request, _) {
    last listener.Connection.read_line returned received and received == request
  }

  // Nor is one left out. Each line is handled, until a request fails or no more can be read.
  claim after listener.Connection.read_line returned received {
    Session.respond(_, received, _) called
  }

  claim listener.Connection.read_line failed _ or Session.respond failed _

  var session = Session {}, is_answering = true
  loop {
    connection.mark_idle()  // A shutdown doesn't wait for a connection that is between requests.
    line = connection.read_line(max_line_size)
    reply = session.respond(line, recipes) catch e {
      match e {
        Refusal(refusal) => return connection.send("ERR {refusal.word}\n")
        error.Error(failure) => {
          Log.line("can't save a change: {failure}")
          return connection.send("ERR not-saved\n")
        }
      }
    }

    // A machine that can't be answered may have sent more readings, and they still count. It gets
    // no later OK, which it would take for this one.
    if is_answering and not try_reply(edit connection, reply) {
      is_answering = false
      connection.idle_timeout = 1s
    }
  }
}

// Returns whether the reply was sent. If `connection.send` failed, nothing more could be read.
fn try_reply(edit connection: listener.Connection, reply: Str) -> Bool {
  // Writing to a machine that has hung up resets the connection, and some systems then drop the
  // input that hasn't been read. If the input ends here, `read_line` reports that in its turn.
  while connection.buffered_size() < max_read_ahead
      and not net.read_would_block(connection.socket) {
    connection.fill_buffer() catch _ { break }
  }

  outcome =
    tasks.idle_write_timeout(options.write_timeout, () => Net.write(connection.socket, "{reply}\n"))
  outcome is :sent
}

fn Session.respond(edit self, line: [u8], recipes: Recipes) -> Text {
  // Each request does its own job and no other, to the batch that this connection opened last.
  claim before open(name, recipe_name, _) {
    protocol.parse(line) returned :batch(name, recipe_name)
  }

  claim before record(id, reading) {
    old @batch == id
      and reading.known == old @known
      and reading.clock_has_stopped
        == (old @clock is some(clock) and clock.at == reading.at and clock.count >= 20)
      and protocol.parse(line) returned :read(reading.at, reading.celsius)
  }

  claim before end(id) { old @batch == id and protocol.parse(line) returned :end }

  claim if succeeds {
    any protocol.parse(_) returned request {
      match request {
        :batch(_, _) => last open returned opened
          and @batch == opened.id
          and @known == opened.latest
          and @clock is none
          and result == protocol.batch_reply(opened.latest)
        :read(at, _) => @batch == old @batch
          and @known == (if old @known is some(known) and known > at { known } else { at })
          and @clock?.at == at
          and @clock?.count
            == (if old @clock is some(clock) and clock.at == at { clock.count + 1 } else { 1 })
          and last record returned answer
          and result == protocol.reading_reply(answer)
        :end => @batch is none and end returned _
        :status(name) => self == old self
          and last look_at(name) returned status
          and result == protocol.status_reply(status)
        :list(_) => self == old self
      }
    }
  }

  match protocol.parse(line) {
    :batch(name, recipe_name) => {
      opened = open(name, recipe_name, recipes)
      @batch = opened.id
      @known = opened.latest
      @clock = none
      protocol.batch_reply(opened.latest)
    }
    :read(at, celsius) => {
      id = @batch else fail Refusal.no_batch
      count = if @clock is some(earlier) and earlier.at == at { earlier.count + 1 } else { 1 }
      clock = MachineClock { at, count }
      reading = Reading { at, celsius, known: @known, clock_has_stopped: clock.has_stopped() }
      @known = max(at, @known else at)
      @clock = clock
      protocol.reading_reply(record(id, reading))
    }
    :end => {
      end(@batch.take() else fail Refusal.no_batch)
      "OK"
    }
    :status(name) => protocol.status_reply(look_at(name))
    :list(after) => protocol.list_reply(database.state().names_after(after))
  }
}

fn open(name: Name, recipe_name: Name, recipes: Recipes) -> Opened {
  claim if succeeds { State.open(_, name, recipe_name, _) returned result }

  // Going back to a batch that has readings never drops an unsaved one, and a new batch has none.
  claim (Unsaved.forget called) == (succeeds and result.latest is none)
  claim if succeeds {
    every Unsaved.forget(forgotten) returned _ { forgotten == result.id }
  }

  opened = database.change(rules.no_caller(), (state, _) => state.open(name, recipe_name, recipes))

  // After `OK new`, a machine may start its clock afresh. A batch with no readings isn't rewarming
  // or holding, so this can't drop one that counts.
  if opened.latest is none { Unsaved.forget(opened.id) }
  opened
}

fn record(id: BatchId, reading: Reading) -> Answer {
  // A reading is noted before its save is tried, and what's noted is saved with it.
  claim before State.record_with_unsaved(_, batch, arrived, noted) {
    batch == id and arrived == reading and Unsaved.note(id, reading, _) returned noted
  }

  claim before saved_state.Database.change { Unsaved.note(id, reading, _) called }
  claim before Unsaved.note(_, _, is_wearing) {
    State.is_worn_by(_, id, reading) returned is_wearing
  }

  // It's let go only once it's on disk, or its batch is gone.
  claim before Unsaved.mark_saved(batch, saved, next) {
    batch == id
      and next == reading
      and Unsaved.note(id, reading, _) returned saved
      and saved_state.Database.change returned _
  }

  claim before Unsaved.forget(batch) { batch == id }
  claim (Unsaved.forget called) == (fails Refusal)
  claim if succeeds { Unsaved.mark_saved called }

  // The answer is the saved change's own.
  claim if succeeds { saved_state.Database<State>.change<Answer> returned result }
  claim if succeeds { State.record_with_unsaved returned result }

  pending = Unsaved.note(id, reading, database.state().is_worn_by(id, reading))
  answer = database.change(
    rules.no_caller(),
    (state, _) => state.record_with_unsaved(id, reading, pending),
  ) catch Refusal(refusal) {
    Unsaved.forget(id)  // Another connection has ended the batch.
    fail refusal
  }

  Unsaved.mark_saved(id, pending, reading)
  answer
}

fn end(id: BatchId) {
  claim before State.end(_, ended) { ended == id }
  claim if succeeds { State.end(_, id) called }

  // The unsaved reading goes with its batch, and stays if the batch may have stayed.
  claim if succeeds { Unsaved.forget(id) called }
  claim before Unsaved.forget(forgotten) {
    forgotten == id and saved_state.Database.change returned _
  }

  database.change(rules.no_caller(), (state, _) => state.end(id))
  Unsaved.forget(id)
}

// Nothing here waits, so a reading can't be missed as it goes from the unsaved ones to the store.
fn look_at(name: Name) -> Status {
  // Looking changes nothing, either on disk or in memory.
  claim never uses saved_state.Store except [saved_state.Database.state]
  claim never uses Unsaved except [Unsaved.pending]

  // The answer is about the batch of that name, with what's waiting to be saved for it.
  claim before State.status(_, batch, pending) {
    batch.name == name and Unsaved.pending(batch) returned pending
  }

  claim if succeeds { State.status returned result }

  state = database.state()
  id = state.id_of(name) else fail Refusal.no_batch
  state.status(id, Unsaved.pending(id))
}

// The listener calls this whenever a connection ends, unless handle_connection returned normally.
pub fn send_goodbye(socket: net.Conn, reason: listener.EndReason) {
  match reason {
    :full => _ = Net.write(socket, "ERR busy\n")
    :too_long => _ = Net.write(socket, "ERR too-long\n")
    :draining | :idle | :stopped(_) | :closed | :aborted => {}
  }
}
