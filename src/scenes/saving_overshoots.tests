// A failing disk: how an overshoot gets saved in the end, so that a restart doesn't clear it.
import tasks
import server/scenarios { power_loss, set_disk_fault, start, wait, write_bytes }
import ./drawn { BatchName, Heat, ShortPause }
import ./steps { Ending, fail_to_save, restart, run_batch, send, status_of, with_server }

with scenarios

// This runs many times, with a crash, a power loss, a full disk or a failed sync at each step.
test "whatever fails, an overshoot is kept once it's answered, or sent again" {
  with_server(() => {
    run_batch("before", "b", :short)
    reply = simulate(() => send("before", "READ 85 34"))

    expect send("after", "BATCH b short").starts_with("OK resumed")
    if reply != "OK heat melt lost-overshoot" {
      expect send("after", "READ 85 34").starts_with("OK heat melt lost-overshoot")
    }

    restart(:power_loss)
    expect send("last", "BATCH b short") == "OK resumed 85"
    expect send("last", "READ 90 31.5") == "OK heat melt lost-overshoot"
  })
}

test "an overshoot is saved once the disk recovers, so that a restart doesn't clear it" {
  with_server(() => {
    run_batch("A", "x", :dark)
    set_disk_fault(each(:full, :error))
    expect send("A", "READ 510 40") == "ERR not-saved"
    set_disk_fault(:ok)
    if each(true, false) {
      wait(5s)
      restart(:kill)
    } else {
      restart(:clean_stop)
    }

    expect status_of("x")
      == "OK dark melt lost-overshoot at=510 celsius=40 hold=300 work=- cold=- lost=510"
    expect send("B", "BATCH x dark") == "OK resumed 510"
    expect send("B", "READ 510 40") == "OK heat melt lost-overshoot late"
  })
}

test "an overshoot that's saved by itself never reaches a later batch of the same name" {
  with_server(() => {
    run_batch("overheated", "b", :short)
    fail_to_save("overheated", "READ 85 34")
    expect send("machine", "BATCH b short") == "OK resumed 80"
    set_disk_fault(:slow(2s))  // The server tries to save it while END is being saved.
    simulate(only: [], () => {
      expect send("machine", "END") == "OK"
      set_disk_fault(:ok)
      run_batch("machine", "b", :short)
      wait(5s)
    })

    expect send("machine", "BATCH b short\nREAD 90 31.5")
      == "OK resumed 80\nOK hold rewarm in-temper"
  })
}

test "an overshoot isn't taken for its own copy, however long it waits behind other saves" {
  with_server(() => {
    run_batch("machine", "b", :short)
    set_disk_fault(:slow(2s))
    (_, reply) = simulate(only: [], () => {
      tasks.all(() => send("other", "BATCH a short"), () => send("machine", "READ 85 34"))
    })

    expect reply == "OK heat melt lost-overshoot"
  })
}

test "a clean stop saves an overshoot, however recently a sync failed" {
  with_server(() => {
    run_batch("machine", "b", :short)
    set_disk_fault(:error)
    _ = write_bytes("machine", "READ 85 34\n", 20ms)
    wait(Duration.from_ms(each(0..120) * 10))
    set_disk_fault(:ok)
    restart(:clean_stop)
    expect status_of("b").starts_with("OK short melt lost-overshoot")
  })
}

test "an overshoot is saved soon after a long outage, and its batch's other readings aren't" {
  with_server(() => {
    run_batch("A", "x", :dark)
    for connection in ["B", "C"] { expect send(connection, "BATCH x dark") == "OK resumed 500" }
    set_disk_fault(each(:full, :error))
    expect send("A", "READ 505 20") == "ERR not-saved"
    expect send("B", "READ 510 40") == "ERR not-saved"
    expect send("C", "READ 520 19") == "ERR not-saved"
    wait(5m)
    set_disk_fault(:ok)
    wait(5s)

    expect status_of("x")
      == "OK dark melt lost-overshoot at=510 celsius=40 hold=300 work=- cold=- lost=510"
    expect send("A", "BATCH x dark") == "OK resumed 510"
    expect send("A", "READ 515 47.5") == "OK hold melt lost-overshoot"
  })
}

test "a slow disk saves many batches' overshoots together" {
  with_server(() => {
    names = List.filled_by(12, number => "b{number}")
    for name in names { run_batch(name, name, :short) }
    set_disk_fault(:full)
    for name in names { expect send(name, "READ 85 34") == "ERR not-saved" }
    set_disk_fault(:slow(1s))
    wait(5s)
    power_loss()
    set_disk_fault(:ok)
    start([])
    for name in names { expect status_of(name).contains("lost-overshoot") }
  })
}

// A reading that gets ERR not-saved, and how long the disk then stays down.
data Failure { name: BatchName, seconds: ShortPause, heat: Heat, outage_ms: OutageMs }
type OutageMs = Int where 0 <= it <= 20_000
type Failures = List<Failure> where 1 <= it.size <= 4
type Fault = full | error

// This doesn't know how the server keeps unsaved readings, and doesn't ask the model.
test "no restart clears an overshoot once the disk has worked for 5 seconds, or at a clean stop" (
  fault: Fault,
  failures: Failures,
  ending: Ending,
) {
  with_server(() => {
    for name in BatchName.all { run_batch("machine", name.name, :short) }
    for index, failure in failures {
      expect send("machine {index}", "BATCH {failure.name.name} short") == "OK resumed 80"
    }

    set_disk_fault(if fault is :full { :full } else { :error })
    for index, failure in failures {
      request = "READ {80 + failure.seconds} {failure.heat.celsius}"
      expect send("machine {index}", request) == "ERR not-saved"
      wait(Duration.from_ms(failure.outage_ms))
    }

    set_disk_fault(:ok)
    if ending is not :clean_stop { wait(5s) }
    restart(ending)
    for name in BatchName.all {
      has_overshot = failures.any(failure => failure.name == name and failure.heat.celsius > 33)
      expect status_of(name.name).contains("melt lost-overshoot") == has_overshot
    }
  })
}
