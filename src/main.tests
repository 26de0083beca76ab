// These tests run the real main on a simulated network, disk and clock.
import tasks
import server/scenarios { power_loss, start, write_bytes }
import ./samples { dark_json }

with scenarios

fn with_server(scenario: fn()) {
  recipes = "\{\"dark\": {dark_json}, \"milk\": {dark_json}}"
  scenarios.run(
    main,
    settings: ["--listen", "127.0.0.1:8090", "--recipes", "recipes.json"],
    files: [("recipes.json", recipes.bytes)],
    scenario,
  )
}

// Sends a request on the named connection, which stays open. Returns the reply, which is empty if
// there wasn't one.
fn send(connection: Str, request: Str) -> Text {
  write_bytes(connection, "{request}\n", 10s).bytes().utf8_lossy().trim_end()
}

test "a batch is still tied to its recipe after a power failure" {
  with_server(() => {
    expect send("before", "BATCH b dark") == "OK"
    power_loss()
    start([])
    expect send("after", "BATCH b milk") == "ERR wrong-recipe"
    expect send("after", "BATCH b dark") == "OK"
  })
}

test "a batch needs a recipe from the file" {
  with_server(() => {
    expect send("machine", "BATCH b ruby") == "ERR unknown-recipe"
    expect send("machine", "BATCH b dark") == "OK"
  })
}

test "when two machines start one batch with different recipes, one is refused" {
  with_server(() => {
    replies = simulate(
      only: [],
      () => tasks.map(["dark", "milk"], recipe => send(recipe, "BATCH b {recipe}")),
    )
    expect replies.sorted() == ["ERR wrong-recipe", "OK"]
  })
}

test "a line that isn't a command, or is too long, closes the connection" {
  with_server(() => {
    for (line, refusal) in [("HELLO", "unknown-command"), ("x".repeat(300), "too-long")] {
      reply = write_bytes(refusal, "{line}\nBATCH b dark\n", 1s)
      expect reply.bytes() == "ERR {refusal}\n"
      expect reply.is_closed()
    }

    expect send("machine", "BATCH b milk") == "OK"
  })
}
