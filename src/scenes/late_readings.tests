// Readings whose time isn't after the batch's latest, as when two connections overlap.
import tasks
import server/scenarios { close }
import ./drawn { Machine }
import ./steps { fail_to_save, restart, run_batch, send, send_range, status_of, with_server }

with scenarios

fn steady_reading(at: Int) -> Text { "READ {at} {if at % 20 == 0 { 31 } else { 30 }}" }

test "a copy that was held up on the old connection isn't a gap, but a jump back on the new is" {
  with_server(() => {
    run_batch("A", "x", :long)
    expect send("B", "BATCH x long") == "OK resumed 500"
    send_range("B", 510, 570, "31.5", "OK hold rewarm in-temper")
    expect send("A", "READ 510 31.5") == "OK hold rewarm in-temper late"
    expect send("B", "READ 580 31.5") == "OK hold rewarm in-temper"
    expect send("B", "READ 549 31.5") == "OK heat melt lost-gap late"
  })
}

test "copies that follow the old connection's backlog aren't a gap" {
  with_server(() => {
    run_batch("A", "x", :long)
    expect send("B", "BATCH x long") == "OK resumed 500"
    send_range("A", 510, 570, "31.5", "OK hold rewarm in-temper")
    send_range("B", 510, 570, "31.5", "OK hold rewarm in-temper late")
    expect send("B", "READ 600 31.5") == "OK hold rewarm in-temper"
    expect send("A", "READ 630 31.5") == "OK hold rewarm in-temper"
  })
}

test "an overshoot that was held up on the old connection counts, however late" {
  with_server(() => {
    run_batch("A", "x", :long)
    expect send("B", "BATCH x long") == "OK resumed 500"
    send_range("B", 510, 570, "31.5", "OK hold rewarm in-temper")
    expect send("A", "READ 505 34") == "OK heat melt lost-overshoot late"
    expect send("B", "READ 580 31.5") == "OK heat melt lost-overshoot"
  })
}

test "a late overshoot gives the loss its time, but isn't the latest reading, even after a restart" {
  with_server(() => {
    run_batch("A", "x", :bar)
    send_range("A", 510, 600, "31.5", "OK hold rewarm in-temper")
    expect send("A", "READ 595 34") == "OK heat melt lost-overshoot late"
    lost = "OK bar melt lost-overshoot at=600 celsius=31.5 hold=300 work=- cold=- lost=595"
    expect status_of("x") == lost

    restart(:power_loss)
    expect send("B", "STATUS x") == lost
  })
}

test "a clock that jumps back from the time that BATCH gave leaves a gap" {
  with_server(() => {
    run_batch("A", "x", :long)
    restart(:kill)
    expect send("B", "BATCH x long") == "OK resumed 500"
    expect send("B", "READ 470 31.5") == "OK hold rewarm in-temper late"
    expect send("B", "READ 469.999 31.5") == "OK heat melt lost-gap late"
  })
}

test "a reading that was held up restarts the holding time just if it's outside the band" {
  (celsius, late_reply, next_reply) = each(
    (46, "OK hold melt not-yet late", "OK cool cool not-yet"),
    (44, "OK heat melt not-yet late", "OK hold melt not-yet"),
  )
  with_server(() => {
    expect send("A", "BATCH x long") == "OK new"
    send_range("A", 0, 200, "46", "OK hold melt not-yet")
    expect send("B", "BATCH x long") == "OK resumed 200"
    send_range("B", 210, 290, "46", "OK hold melt not-yet")
    expect send("A", "READ 210 {celsius}") == late_reply
    expect send("B", "READ 300 46") == next_reply
  })
}

test "after OK new a connection knows of no time until it sends one, whatever it knew before" {
  with_server(() => {
    expect send("behind", "BATCH a short\nREAD 900 22") == "OK new\nOK heat melt not-yet"
    expect send("behind", "BATCH b short") == "OK new"
    run_batch("ahead", "b", :short)
    expect send("behind", "READ 20 31.5") == "OK hold rewarm in-temper late"
    expect send("behind", "READ 5 31.5") == "OK hold rewarm in-temper late"
    expect send("behind", "READ 4.999 31.5") == "OK heat melt lost-gap late"
  })
}

test "a connection that names its batch again knows of the time that it's told" {
  with_server(() => {
    run_batch("A", "x", :long)
    expect send("B", "BATCH x long") == "OK resumed 500"
    send_range("B", 510, 570, "31.5", "OK hold rewarm in-temper")
    expect send("A", "BATCH x long\nREAD 510 31.5") == "OK resumed 570\nOK heat melt lost-gap late"
  })
}

test "two connections that send the same backlog at once keep the temper" {
  with_server(() => {
    run_batch("old", "b", :short)
    expect send("new", "BATCH b short") == "OK resumed 80"
    backlog = [90, 100, 110, 120].map(steady_reading).join("\n")
    simulate(only: [], () => {
      _ = tasks.all(() => send("old", backlog), () => send("new", backlog))
    })

    expect send("last", "BATCH b short\nREAD 130 31.5")
      == "OK resumed 120\nOK hold rewarm in-temper"
  })
}

// Names batch b, and returns the time that the connection is told.
fn resume(connection: Str) -> Int {
  reply = send(connection, "BATCH b short")
  reply.trim_prefix("OK resumed ").to_int() else panic("BATCH got {reply}")
}

type Delivery = one | three | not_saved | reconnect
type Deliveries = List<(Machine, Delivery)> where it.size <= 16

// Both connections carry the same readings, each in order from the time that it was told. Every
// other one is below the band, so that it's kept if it can't be saved. This doesn't ask the model.
test "a good batch stays in temper, however its connections overlap" (deliveries: Deliveries) {
  with_server(() => {
    run_batch("first", "b", :short)
    var times = Machine.all.map(machine => resume(machine.name))
    for (machine, delivery) in deliveries {
      edit at = times[Int(machine)]
      match delivery {
        :one | :three => for _ in 0..(if delivery is :one { 1 } else { 3 }) {
          at += 10
          expect send(machine.name, steady_reading(at)).contains(" rewarm in-temper")
        }
        :not_saved => {
          fail_to_save(machine.name, steady_reading(at + 10))
          at = resume(machine.name)
        }
        :reconnect => {
          close(machine.name)
          at = resume(machine.name)
        }
      }
    }
  })
}
