// Starting, resuming and ending batches, and using a name again.
import tasks
import server/scenarios { write_file }
import ./steps {
  just_tempered, leave_stale_connection, restart, run_batch, send, send_range, status_of,
  with_server,
}

with scenarios

test "a reading needs a batch, and doesn't go to the last one after a refused BATCH" {
  with_server(() => {
    expect send("stranger", "READ 0 20") == "ERR no-batch"
    expect send("machine", "BATCH b short\nBATCH c ruby\nREAD 0 20") == "OK new\nERR unknown-recipe"
    expect send("again", "BATCH b short") == "OK new"
  })
}

test "a batch is still tied to its recipe after a power failure" {
  with_server(() => {
    expect send("before", "BATCH b short") == "OK new"
    restart(:power_loss)
    expect send("after", "BATCH b long") == "ERR wrong-recipe"
    expect send("again", "BATCH b short") == "OK new"
  })
}

test "a batch needs a recipe from the file" {
  with_server(() => {
    expect send("stranger", "BATCH b ruby") == "ERR unknown-recipe"
    expect send("machine", "BATCH b short") == "OK new"
  })
}

test "a batch can finish after its recipe has been removed from the file" {
  with_server(() => {
    run_batch("A", "x", :dark, until: 300)
    write_file("recipes.json", `{}`)
    restart(:clean_stop)

    expect send("B", "BATCH y dark") == "ERR unknown-recipe"
    expect send("C", "BATCH x ruby") == "ERR wrong-recipe"
    expect send("D", "BATCH x dark") == "OK resumed 300"
    send_range("D", 310, 420, "27.5", "OK hold cool not-yet")
    expect send("D", "READ 430 27.5") == "OK heat rewarm not-yet"
    send_range("D", 440, 490, "31.5", "OK hold rewarm not-yet")
    expect send("D", "READ 500 31.5") == "OK hold rewarm in-temper"
    expect status_of("x") == just_tempered
  })
}

test "when two machines start one batch with different recipes, one is refused" {
  with_server(() => {
    replies = simulate(
      only: [],
      () => tasks.map(["short", "long"], recipe => send(recipe, "BATCH b {recipe}")),
    )
    expect replies.sorted() == ["ERR wrong-recipe", "OK new"]
  })
}

test "END frees a name, and the next batch inherits nothing" {
  with_server(() => {
    run_batch("first", "b", :short)
    expect send("second", "BATCH b short") == "OK resumed 80"
    expect send("first", "END\nEND") == "OK\nERR no-batch"
    expect send("second", "READ 90 60") == "ERR no-batch"
    expect send("third", "BATCH b long\nREAD 0 31.5") == "OK new\nOK heat melt not-yet"
  })
}

test "END ends only the batch that the connection named last" {
  with_server(() => {
    run_batch("machine", "b", :short)
    expect send("machine", "BATCH a short\nREAD 1 20") == "OK new\nOK heat melt not-yet"
    expect send("machine", "BATCH c short\nREAD 2 20") == "OK new\nOK heat melt not-yet"
    expect send("machine", "BATCH bb short\nREAD 3 20\nEND") == "OK new\nOK heat melt not-yet\nOK"

    for (name, reply) in [
      ("a", "resumed 1"),
      ("b", "resumed 80"),
      ("bb", "new"),
      ("c", "resumed 2"),
    ] {
      expect send("machine", "BATCH {name} short") == "OK {reply}"
    }
  })
}

test "a batch that overshot isn't called in temper because a later one of its name is" {
  with_server(() => {
    leave_stale_connection("stale", "b")
    run_batch("machine", "b", :short)
    expect send("stale", "READ 90 31.5") == "ERR no-batch"
    expect send("machine", "BATCH b short") == "OK resumed 80"
  })
}

test "an END that's held up on an old connection doesn't clear the next batch's overshoot" {
  with_server(() => {
    leave_stale_connection("stale", "b")
    run_batch("machine", "b", :short)
    expect send("machine", "READ 86 34") == "OK heat melt lost-overshoot"
    expect send("stale", "END") == "OK"
    expect send("after", "BATCH b short\nREAD 90 31.5")
      == "OK resumed 86\nOK heat melt lost-overshoot"
  })
}

test "a reading that races with END and BATCH never reaches the next batch" {
  with_server(() => {
    run_batch("stale", "b", :short)
    expect send("machine", "BATCH b short") == "OK resumed 80"
    (_, started) = simulate(only: [], () => {
      tasks.all(() => send("stale", "READ 85 34"), () => send("machine", "END\nBATCH b short"))
    })

    expect started == "OK\nOK new"
    expect send("machine", "READ 0 22") == "OK heat melt not-yet"
  })
}
