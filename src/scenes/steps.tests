// The steps that the scenes share. A scene runs the real main on a simulated network, disk and
// clock.
import server/scenarios { kill, power_loss, send_sigterm, set_disk_fault, start, write_bytes }
import ../main
import ./recipes { TestRecipe, recipes_file }

// Runs a server that has every test recipe.
pub fn with_server(scenario: fn()) {
  with_recipes(TestRecipe.all.map(recipe => ("{recipe.name}", recipe.json())), scenario)
}

pub fn with_recipes(named: List<(Text, Text)>, scenario: fn()) {
  scenarios.run(
    main.main,
    settings: ["--listen", "127.0.0.1:8090", "--recipes", "recipes.json"],
    files: [("recipes.json", recipes_file(named).bytes)],
    scenario,
  )
}

// Sends a request on the named connection, which stays open. Returns the reply, which is empty if
// there wasn't one.
pub fn send(connection: Str, request: Str) -> Text {
  write_bytes(connection, "{request}\n", 10s).bytes().utf8_lossy().trim_end()
}

// Sends a reading every 10 seconds from `first` to `last`. Each has to get the same reply.
pub fn send_range(connection: Str, first: Int, last: Int, celsius: Str, reply: Str) {
  for at in first..=last by 10 { expect send(connection, "READ {at} {celsius}") == reply }
}

pub fn send_copies(connection: Str, count: Int, request: Str, reply: Str) {
  for _ in 0..count { expect send(connection, request) == reply }
}

// Asks about a batch, on a connection that has sent no BATCH.
pub fn status_of(name: Str) -> Text { send("viewer", "STATUS {name}") }

// Starts a batch, and takes it into temper, or only as far as the reading at `until`.
pub fn run_batch(connection: Str, name: Str, recipe: TestRecipe, until: Int? = none) {
  expect send(connection, "BATCH {name} {recipe.name}") == "OK new"
  follow_recipe(connection, recipe, until: until)
}

// Keeps the connection's batch in the middle of each band in turn, with a reading every 10 seconds.
// It has to be reported as `word` until it's in temper.
pub fn follow_recipe(
  connection: Str,
  recipe: TestRecipe,
  from: Int = 0,
  until: Int? = none,
  word: Str = "not-yet",
) {
  for at in from..=(until else (from + recipe.tempered)) by 10 {
    (celsius, reply) = reading_and_reply(recipe, at - from, word)
    expect send(connection, "READ {at} {celsius}") == reply
  }
}

fn reading_and_reply(recipe: TestRecipe, elapsed: Int, word: Str) -> (Text, Text) {
  if elapsed < recipe.melted { return ("47.5", "OK hold melt {word}") }
  if elapsed == recipe.melted { return ("47.5", "OK cool cool {word}") }
  if elapsed < recipe.cooled { return ("27.5", "OK hold cool {word}") }
  if elapsed == recipe.cooled { return ("27.5", "OK heat rewarm {word}") }
  if elapsed < recipe.tempered { return ("31.5", "OK hold rewarm {word}") }
  ("31.5", "OK hold rewarm in-temper")
}

// The status of a dark batch that run_batch has taken into temper.
pub const just_tempered =
  "OK dark rewarm in-temper at=500 celsius=31.5 hold=0 work=14400 cold=300 lost=-"

// Leaves the connection open on a batch that overshot, and that another has since ended.
pub fn leave_stale_connection(connection: Str, name: Str) {
  run_batch(connection, name, :short)
  expect send(connection, "READ 85 34") == "OK heat melt lost-overshoot"
  expect send("ender", "BATCH {name} short\nEND") == "OK resumed 85\nOK"
}

// Sends a request while the disk is full, which closes its connection. The disk then works again,
// so an overshoot stays unsaved for a second at most. The time that BATCH gives shows if it has.
pub fn fail_to_save(connection: Str, request: Str) {
  set_disk_fault(:full)
  expect send(connection, request) == "ERR not-saved"
  set_disk_fault(:ok)
}

pub type Ending = kill | power_loss | clean_stop

pub fn restart(ending: Ending) {
  match ending {
    :kill => kill()
    :power_loss => power_loss()
    :clean_stop => send_sigterm()
  }

  start([])
}
