// The main job: a batch is guided into temper, and reconnecting never clears its overshoot. Each
// other subject has a file in scenes/.
import tasks
import server/scenarios { close, set_disk_fault, wait, write_bytes }
import ./scenes/steps { Ending, restart, run_batch, send, with_recipes, with_server }

with scenarios

test "a machine is guided into temper, and kept there" {
  with_server(() => {
    expect send("machine", "BATCH b short") == "OK new"
    for (request, reply) in [
      ("READ 0 22", "OK heat melt not-yet"),
      ("READ 5 46", "OK hold melt not-yet"),
      ("READ 20 47", "OK hold melt not-yet"),
      ("READ 35 46", "OK cool cool not-yet"),
      ("READ 40 27.5", "OK hold cool not-yet"),
      ("READ 50 27.5", "OK hold cool not-yet"),
      ("READ 60 27.5", "OK heat rewarm not-yet"),
      ("READ 70 31.5", "OK hold rewarm not-yet"),
      ("READ 80 31.5", "OK hold rewarm in-temper"),
    ] {
      expect send("machine", request) == reply
    }

    expect send("machine", "READ 90 33") == "OK cool rewarm in-temper"
    expect send("machine", "READ 90 33") == "OK cool rewarm in-temper late"
    expect send("machine", "READ 100 30") == "OK heat rewarm in-temper"
    expect send("machine", "READ 200 31.5") == "OK heat melt lost-gap"
  })
}

test "with no holding times, each segment still takes a new reading of its own" {
  quick = """
    \{
      "melt": \{ "low": 45, "high": 45, "hold_seconds": 0 },
      "cool": \{ "low": 28, "high": 31, "hold_seconds": 0 },
      "rewarm": \{ "low": 30, "high": 32, "hold_seconds": 0 },
      "limit": 33
    }
    """
  with_recipes([("quick", quick)], () => {
    expect send("A", "BATCH x quick") == "OK new"
    expect send("A", "READ 0 45.0001") == "OK cool melt not-yet"
    expect send("A", "READ 1 45") == "OK cool cool not-yet"
    expect send("A", "READ 2 30.5") == "OK hold rewarm not-yet"
    expect send("A", "READ 2 30.5") == "OK hold rewarm not-yet late"
    expect send("A", "READ 3 30.5") == "OK hold rewarm in-temper"
  })
}

test "reconnecting never clears an overshoot, however the server ended meanwhile" {
  with_server(() => {
    run_batch("before", "b", :short)
    expect send("before", "READ 85.5 33.5") == "OK heat melt lost-overshoot"
    close("before")
    if each(true, false) { restart(each(Ending.all)) }

    expect send("after", "BATCH b short") == "OK resumed 85.5"
    expect send("after", "READ 90 31.5") == "OK heat melt lost-overshoot"
  })
}

test "an overshoot counts even if the machine hangs up before the answer" {
  with_server(() => {
    run_batch("before", "b", :short)
    set_disk_fault(:slow(1s))
    expect write_bytes("before", "READ 82 32\nREAD 84 33\nREAD 86 34\n", 10ms).bytes().is_empty()
    close("before")
    wait(10s)

    expect send("after", "BATCH b short") == "OK resumed 86"
    expect send("after", "READ 90 31.5") == "OK heat melt lost-overshoot"
  })
}

test "an overshoot counts even if the answer before it can't be sent" {
  with_server(() => {
    run_batch("before", "b", :short)
    set_disk_fault(:slow(1s))
    for request in ["READ 82 32", "READ 84 33", "READ 86 34"] {
      expect write_bytes("before", "{request}\n", 10ms).bytes().is_empty()
    }

    close("before")
    wait(10s)

    _ = send("after", "BATCH b short")
    expect send("after", "READ 90 31.5") == "OK heat melt lost-overshoot"
  })
}

test "an overshoot counts even if the machine has stopped reading, and no reply is skipped" {
  with_server(() => {
    run_batch("deaf", "b", :short)
    set_disk_fault(:slow(1s))

    // Its replies are more than the network holds.
    backlog = "READ 79 31.5\nREAD 80 31.5\n".repeat(1250)
    expect write_bytes("deaf", "{backlog}READ 86 34\n", 10ms).bytes().is_empty()
    set_disk_fault(:ok)
    wait(2m)

    reply = write_bytes("deaf", "", 10s)
    expect "OK hold rewarm in-temper late\n".repeat(2499).bytes.starts_with(reply.bytes())
    expect reply.is_closed()
    expect send("after", "BATCH b short") == "OK resumed 86"
    expect send("after", "READ 90 31.5") == "OK heat melt lost-overshoot"
  })
}

test "a quick reconnection keeps the temper, and another batch's heat doesn't touch it" {
  with_server(() => {
    run_batch("before", "b", :short)
    expect send("before", "BATCH other short\nREAD 85 60") == "OK new\nOK cool melt not-yet"
    close("before")
    expect send("after", "BATCH b short\nREAD 90 31.5") == "OK resumed 80\nOK hold rewarm in-temper"
  })
}

test "an overshoot on the old connection counts, whichever connection is served first" {
  with_server(() => {
    run_batch("old", "b", :short)
    expect send("new", "BATCH b short") == "OK resumed 80"
    simulate(only: [], () => {
      _ = tasks.all(() => send("old", "READ 85 34"), () => send("new", "READ 90 31.5"))
    })

    expect send("new", "READ 95 31.5") == "OK heat melt lost-overshoot"
  })
}
