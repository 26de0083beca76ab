// These tests run the real main on a simulated network, disk and clock.
import tasks
import server/scenarios {
  close, power_loss, send_sigterm, set_disk_fault, start, wait, write_bytes, write_file,
}
import ./fixtures { long_json, with_aim }
import ./scenes/drawn { Machine }
import ./scenes/recipes { recipes_file }
import ./scenes/steps {
  Ending, fail_to_save, follow_recipe, just_tempered, restart, run_batch, send, send_copies,
  send_range, status_of, with_recipes, with_server,
}

with scenarios

test "a machine is guided into temper, and kept there" {
  with_server(() => {
    expect send("machine", "BATCH b short") == "OK new"
    for (request, reply) in [
      ("READ 0 22", "OK heat melt not-yet"),
      ("READ 5 46", "OK hold melt not-yet"),
      ("READ 20 47", "OK hold melt not-yet"),
      ("READ 35 46", "OK cool cool not-yet"),
      ("READ 40 27.5", "OK hold cool not-yet"),
      ("READ 50 27.5", "OK hold cool not-yet"),
      ("READ 60 27.5", "OK heat rewarm not-yet"),
      ("READ 70 31.5", "OK hold rewarm not-yet"),
      ("READ 80 31.5", "OK hold rewarm in-temper"),
    ] {
      expect send("machine", request) == reply
    }

    expect send("machine", "READ 90 33") == "OK cool rewarm in-temper"
    expect send("machine", "READ 90 33") == "OK cool rewarm in-temper late"
    expect send("machine", "READ 100 30") == "OK heat rewarm in-temper"
    expect send("machine", "READ 200 31.5") == "OK heat melt lost-gap"
  })
}

test "reconnecting never clears an overshoot, however the server ended meanwhile" {
  with_server(() => {
    run_batch("before", "b", :short)
    expect send("before", "READ 85.5 33.5") == "OK heat melt lost-overshoot"
    close("before")
    if each(true, false) { restart(each(Ending.all)) }

    expect send("after", "BATCH b short") == "OK resumed 85.5"
    expect send("after", "READ 90 31.5") == "OK heat melt lost-overshoot"
  })
}

test "an overshoot counts even if the machine hangs up before the answer" {
  with_server(() => {
    run_batch("before", "b", :short)
    set_disk_fault(:slow(1s))
    expect write_bytes("before", "READ 82 32\nREAD 84 33\nREAD 86 34\n", 10ms).bytes().is_empty()
    close("before")
    wait(10s)

    expect send("after", "BATCH b short") == "OK resumed 86"
    expect send("after", "READ 90 31.5") == "OK heat melt lost-overshoot"
  })
}

test "an overshoot counts even if the answer before it can't be sent" {
  with_server(() => {
    run_batch("before", "b", :short)
    set_disk_fault(:slow(1s))
    for request in ["READ 82 32", "READ 84 33", "READ 86 34"] {
      expect write_bytes("before", "{request}\n", 10ms).bytes().is_empty()
    }

    close("before")
    wait(10s)

    _ = send("after", "BATCH b short")
    expect send("after", "READ 90 31.5") == "OK heat melt lost-overshoot"
  })
}

test "an overshoot counts even if the machine has stopped reading, and no reply is skipped" {
  with_server(() => {
    run_batch("deaf", "b", :short)
    set_disk_fault(:slow(1s))

    // Its replies are more than the network holds.
    backlog = "READ 79 31.5\nREAD 80 31.5\n".repeat(1250)
    expect write_bytes("deaf", "{backlog}READ 86 34\n", 10ms).bytes().is_empty()
    set_disk_fault(:ok)
    wait(2m)

    reply = write_bytes("deaf", "", 10s)
    expect "OK hold rewarm in-temper late\n".repeat(2499).bytes.starts_with(reply.bytes())
    expect reply.is_closed()
    expect send("after", "BATCH b short") == "OK resumed 86"
    expect send("after", "READ 90 31.5") == "OK heat melt lost-overshoot"
  })
}

test "a quick reconnection keeps the temper, and another batch's heat doesn't touch it" {
  with_server(() => {
    run_batch("before", "b", :short)
    expect send("before", "BATCH other short\nREAD 85 60") == "OK new\nOK cool melt not-yet"
    close("before")
    expect send("after", "BATCH b short\nREAD 90 31.5") == "OK resumed 80\nOK hold rewarm in-temper"
  })
}

test "an overshoot on the old connection counts, whichever connection is served first" {
  with_server(() => {
    run_batch("old", "b", :short)
    expect send("new", "BATCH b short") == "OK resumed 80"
    simulate(only: [], () => {
      _ = tasks.all(() => send("old", "READ 85 34"), () => send("new", "READ 90 31.5"))
    })

    expect send("new", "READ 95 31.5") == "OK heat melt lost-overshoot"
  })
}

test "a copy that was held up on the old connection isn't a gap, but a jump back on the new is" {
  with_server(() => {
    run_batch("A", "x", :long)
    expect send("B", "BATCH x long") == "OK resumed 500"
    send_range("B", 510, 570, "31.5", "OK hold rewarm in-temper")
    expect send("A", "READ 510 31.5") == "OK hold rewarm in-temper late"
    expect send("B", "READ 580 31.5") == "OK hold rewarm in-temper"
    expect send("B", "READ 549 31.5") == "OK heat melt lost-gap late"
  })
}

test "copies that follow the old connection's backlog aren't a gap" {
  with_server(() => {
    run_batch("A", "x", :long)
    expect send("B", "BATCH x long") == "OK resumed 500"
    send_range("A", 510, 570, "31.5", "OK hold rewarm in-temper")
    send_range("B", 510, 570, "31.5", "OK hold rewarm in-temper late")
    expect send("B", "READ 600 31.5") == "OK hold rewarm in-temper"
    expect send("A", "READ 630 31.5") == "OK hold rewarm in-temper"
  })
}

test "an overshoot that was held up on the old connection counts, however late" {
  with_server(() => {
    run_batch("A", "x", :long)
    expect send("B", "BATCH x long") == "OK resumed 500"
    send_range("B", 510, 570, "31.5", "OK hold rewarm in-temper")
    expect send("A", "READ 505 34") == "OK heat melt lost-overshoot late"
    expect send("B", "READ 580 31.5") == "OK heat melt lost-overshoot"
  })
}

test "a clock that jumps back from the time that BATCH gave leaves a gap" {
  with_server(() => {
    run_batch("A", "x", :long)
    restart(:kill)
    expect send("B", "BATCH x long") == "OK resumed 500"
    expect send("B", "READ 470 31.5") == "OK hold rewarm in-temper late"
    expect send("B", "READ 469.999 31.5") == "OK heat melt lost-gap late"
  })
}

test "a reading that was held up restarts the holding time just if it's outside the band" {
  (celsius, late_reply, next_reply) = each(
    (46, "OK hold melt not-yet late", "OK cool cool not-yet"),
    (44, "OK heat melt not-yet late", "OK hold melt not-yet"),
  )
  with_server(() => {
    expect send("A", "BATCH x long") == "OK new"
    send_range("A", 0, 200, "46", "OK hold melt not-yet")
    expect send("B", "BATCH x long") == "OK resumed 200"
    send_range("B", 210, 290, "46", "OK hold melt not-yet")
    expect send("A", "READ 210 {celsius}") == late_reply
    expect send("B", "READ 300 46") == next_reply
  })
}

test "after OK new a connection knows of no time until it sends one, whatever it knew before" {
  with_server(() => {
    expect send("behind", "BATCH a short\nREAD 900 22") == "OK new\nOK heat melt not-yet"
    expect send("behind", "BATCH b short") == "OK new"
    run_batch("ahead", "b", :short)
    expect send("behind", "READ 20 31.5") == "OK hold rewarm in-temper late"
    expect send("behind", "READ 5 31.5") == "OK hold rewarm in-temper late"
    expect send("behind", "READ 4.999 31.5") == "OK heat melt lost-gap late"
  })
}

test "a connection that names its batch again knows of the time that it's told" {
  with_server(() => {
    run_batch("A", "x", :long)
    expect send("B", "BATCH x long") == "OK resumed 500"
    send_range("B", 510, 570, "31.5", "OK hold rewarm in-temper")
    expect send("A", "BATCH x long\nREAD 510 31.5") == "OK resumed 570\nOK heat melt lost-gap late"
  })
}

test "two connections that send the same backlog at once keep the temper" {
  with_server(() => {
    run_batch("old", "b", :short)
    expect send("new", "BATCH b short") == "OK resumed 80"
    backlog = [90, 100, 110, 120].map(steady_reading).join("\n")
    simulate(only: [], () => {
      _ = tasks.all(() => send("old", backlog), () => send("new", backlog))
    })

    expect send("last", "BATCH b short\nREAD 130 31.5")
      == "OK resumed 120\nOK hold rewarm in-temper"
  })
}

test "a batch that's too old is lost until all three segments are run again" {
  with_server(() => {
    run_batch("A", "x", :bar)
    expect status_of("x")
      == "OK bar rewarm in-temper at=500 celsius=31.5 hold=0 work=120 cold=20 lost=-"
    expect send("A", "READ 510 30") == "OK heat rewarm in-temper"
    send_range("A", 520, 620, "31.5", "OK hold rewarm in-temper")
    expect status_of("x")
      == "OK bar rewarm in-temper at=620 celsius=31.5 hold=0 work=0 cold=20 lost=-"
    expect send("A", "READ 620.001 31.5") == "OK heat melt lost-age"

    send_range("A", 630, 920, "46", "OK hold melt lost-age")
    expect send("A", "READ 930 46") == "OK cool cool lost-age"
    send_range("A", 940, 980, "27.5", "OK hold cool lost-age")
    expect status_of("x")
      == "OK bar cool lost-age at=980 celsius=27.5 hold=80 work=- cold=- lost=620.001"
    send_range("A", 990, 1050, "27.5", "OK hold cool lost-age")
    expect send("A", "READ 1060 27.5") == "OK heat rewarm lost-age"
    send_range("A", 1070, 1120, "31.5", "OK hold rewarm lost-age")
    expect send("A", "READ 1130 31.5") == "OK hold rewarm in-temper"
    expect status_of("x")
      == "OK bar rewarm in-temper at=1130 celsius=31.5 hold=0 work=120 cold=20 lost=-"
  })
}

test "cold time builds up below the floor, and warming up gives none back" {
  with_server(() => {
    run_batch("A", "x", :bar)
    expect send("A", "READ 510 29") == "OK heat rewarm in-temper"
    expect send("A", "READ 520 28.9") == "OK heat rewarm in-temper"
    expect send("A", "READ 530 31.5") == "OK hold rewarm in-temper"
    expect send("A", "READ 540 28") == "OK heat rewarm in-temper"
    expect status_of("x")
      == "OK bar rewarm in-temper at=540 celsius=28 hold=0 work=80 cold=0 lost=-"
    expect send("A", "READ 540.001 28.9999") == "OK heat melt lost-cold"
  })
}

test "a working life outlasts a restart and an edit to the file, and late readings use none of it" {
  with_server(() => {
    run_batch("A", "x", :bar)
    expect send("A", "READ 512.5 28") == "OK heat rewarm in-temper"
    power_loss()
    write_file("recipes.json", recipes_file([("bar", long_json)]))
    start([])

    expect send("B", "BATCH x bar") == "OK resumed 512.5"
    expect send("B", "READ 512.5 28") == "OK heat rewarm in-temper late"
    expect send("B", "READ 505 20") == "OK heat rewarm in-temper late"
    expect status_of("x")
      == "OK bar rewarm in-temper at=512.5 celsius=28 hold=0 work=107.5 cold=7.5 lost=-"
    expect send("B", "READ 521 28") == "OK heat melt lost-cold"
  })
}

test "a loss is reported as the first of overshoot, gap, cold and age" {
  (request, word) = each(
    ("READ 630 31.5", "lost-age"),
    ("READ 630 28", "lost-cold"),
    ("READ 631 28", "lost-gap"),
    ("READ 631 34", "lost-overshoot"),
  )
  with_server(() => {
    run_batch("A", "x", :bar)
    send_range("A", 510, 600, "31.5", "OK hold rewarm in-temper")
    expect send("A", request) == "OK heat melt {word}"
  })
}

test "a floor by itself allows no cold time, but applies only in temper" {
  with_server(() => {
    expect send("A", "BATCH x strict") == "OK new"
    expect status_of("x") == "OK strict melt not-yet at=- celsius=- hold=300 work=- cold=- lost=-"
    follow_recipe("A", :strict, until: 430)
    expect send("A", "READ 440 28") == "OK heat rewarm not-yet"
    send_range("A", 450, 500, "31.5", "OK hold rewarm not-yet")
    expect send("A", "READ 510 31.5") == "OK hold rewarm in-temper"
    expect status_of("x")
      == "OK strict rewarm in-temper at=510 celsius=31.5 hold=0 work=- cold=0 lost=-"
    expect send("A", "READ 511 28.9") == "OK heat melt lost-cold"
  })
}

test "a late overshoot gives the loss its time, but isn't the latest reading, even after a restart" {
  with_server(() => {
    run_batch("A", "x", :bar)
    send_range("A", 510, 600, "31.5", "OK hold rewarm in-temper")
    expect send("A", "READ 595 34") == "OK heat melt lost-overshoot late"
    lost = "OK bar melt lost-overshoot at=600 celsius=31.5 hold=300 work=- cold=- lost=595"
    expect status_of("x") == lost

    restart(:power_loss)
    expect send("B", "STATUS x") == lost
  })
}

test "cold time counts once when two connections send it at the same time, while a third looks" {
  with_server(() => {
    run_batch("old", "b", :short_life)
    expect send("new", "BATCH b short_life") == "OK resumed 80"
    backlog = "READ 85 28\nREAD 90 33\nREAD 95 27"
    simulate(only: [], () => {
      (_, _, status) =
        tasks.all(() => send("old", backlog), () => send("new", backlog), () => status_of("b"))
      expect status.starts_with("OK short_life rewarm in-temper")
    })

    expect status_of("b")
      == "OK short_life rewarm in-temper at=95 celsius=27 hold=0 work=30 cold=0 lost=-"
  })
}

// The long recipe as `aimed`, with an aim in each segment, and as `part`, with one for rewarming.
fn recipes_with_aims(melt_aim: Str) -> List<(Text, Text)> {
  var aimed = with_aim(long_json, "melt", melt_aim)
  aimed = with_aim(aimed, "cool", "27.5")
  aimed = with_aim(aimed, "rewarm", "31.5")
  part = with_aim(long_json, "rewarm", "31.7")
  [("aimed", aimed), ("part", part)]
}

test "a machine is steered toward the aim by its rounded reading, and the whole band still counts" {
  with_recipes(recipes_with_aims("47"), () => {
    expect send("A", "BATCH x aimed") == "OK new"
    expect send("A", "READ 0 22") == "OK heat melt not-yet"
    expect send("A", "READ 10 46.8999") == "OK heat melt not-yet"
    expect send("A", "READ 20 46.9") == "OK hold melt not-yet"
    expect send("A", "READ 30 47.10004") == "OK hold melt not-yet"
    expect send("A", "READ 40 47.1001") == "OK cool melt not-yet"
    expect status_of("x")
      == "OK aimed melt not-yet at=40 celsius=47.1001 hold=270 work=- cold=- lost=-"
  })
}

test "the aim is that of the segment that's running after the reading, even in temper or if late" {
  with_recipes(recipes_with_aims("47"), () => {
    expect send("A", "BATCH x aimed") == "OK new"
    send_range("A", 0, 290, "46", "OK heat melt not-yet")
    expect send("A", "READ 300 47") == "OK cool cool not-yet"
    send_range("A", 310, 420, "27.9", "OK cool cool not-yet")
    expect send("A", "READ 430 27.5") == "OK heat rewarm not-yet"
    send_range("A", 440, 490, "31", "OK heat rewarm not-yet")
    expect send("A", "READ 500 32") == "OK cool rewarm in-temper"

    expect send("A", "READ 510 31.6") == "OK hold rewarm in-temper"
    expect send("A", "READ 505 31.2") == "OK heat rewarm in-temper late"
    expect send("A", "READ 520 33") == "OK cool rewarm in-temper"
    expect send("A", "READ 530 33.1") == "OK heat melt lost-overshoot"
  })
}

test "a segment with no aim is steered toward its band, beside one that has an aim" {
  with_recipes(recipes_with_aims("47"), () => {
    expect send("A", "BATCH x part") == "OK new"
    send_range("A", 0, 290, "45", "OK hold melt not-yet")
    expect send("A", "READ 300 45") == "OK cool cool not-yet"
    send_range("A", 310, 420, "28", "OK hold cool not-yet")
    expect send("A", "READ 430 28") == "OK heat rewarm not-yet"
    expect send("A", "READ 440 31.5") == "OK heat rewarm not-yet"
    expect send("A", "READ 450 31.8") == "OK hold rewarm not-yet"
  })
}

test "a batch keeps its aims through a restart and an edit to the file" {
  with_recipes(recipes_with_aims("47"), () => {
    expect send("A", "BATCH x aimed") == "OK new"
    expect send("A", "READ 0 47") == "OK hold melt not-yet"
    if each(true, false) { send_sigterm() } else { power_loss() }
    write_file("recipes.json", recipes_file(recipes_with_aims("49")))
    start([])

    expect send("B", "BATCH x aimed") == "OK resumed 0"
    expect send("B", "READ 10 48") == "OK cool melt not-yet"
    expect send("B", "BATCH y aimed") == "OK new"
    expect send("B", "READ 10 48") == "OK heat melt not-yet"
  })
}

test "chocolate that was left overnight while cooling has to be melted again" {
  with_server(() => {
    run_batch("A", "x", :dark, until: 300)
    expect send("B", "BATCH x dark") == "OK resumed 300"
    expect send("B", "READ 86400 18") == "OK heat melt lost-gap"
    expect status_of("x")
      == "OK dark melt lost-gap at=86400 celsius=18 hold=300 work=- cold=- lost=86400"
    send_range("B", 86410, 86530, "27.5", "OK heat melt lost-gap")
    send_range("B", 86540, 86600, "31.5", "OK heat melt lost-gap")
  })
}

test "while cooling, a jump of 600 seconds starts the hold again, and a longer one is a loss" {
  with_server(() => {
    run_batch("A", "x", :dark, until: 300)
    send_range("A", 310, 400, "27.5", "OK hold cool not-yet")
    expect send("A", "READ 1000 27.5") == "OK hold cool not-yet"
    expect status_of("x")
      == "OK dark cool not-yet at=1000 celsius=27.5 hold=120 work=- cold=- lost=-"
    expect send("A", "READ 1600.001 47.5") == "OK hold melt lost-gap"
    expect status_of("x")
      == "OK dark melt lost-gap at=1600.001 celsius=47.5 hold=300 work=- cold=- lost=1600.001"
  })
}

test "while cooling, a clock that jumps back is a loss" {
  with_server(() => {
    run_batch("A", "x", :dark, until: 300)
    expect send("B", "BATCH x dark") == "OK resumed 300"
    expect send("B", "READ 270 47.5") == "OK cool cool not-yet late"
    expect send("B", "READ 0 18") == "OK heat melt lost-gap late"
    expect status_of("x")
      == "OK dark melt lost-gap at=300 celsius=47.5 hold=300 work=- cold=- lost=0"
  })
}

test "a stopped clock leaves a gap from the 21st reading on, and looking doesn't hide it" {
  with_server(() => {
    run_batch("A", "x", :dark)
    send_copies("A", 19, "READ 500 15", "OK heat rewarm in-temper late")
    expect send("A", "STATUS x") == just_tempered
    expect send("A", "READ 500 15") == "OK heat melt lost-gap late"
    expect send("A", "STATUS x")
      == "OK dark melt lost-gap at=500 celsius=31.5 hold=300 work=- cold=- lost=500"
  })
}

test "a stopped clock's count starts again with another time, or with BATCH" {
  with_server(() => {
    run_batch("A", "x", :dark)
    for at in [510, 520] {
      expect send("A", "READ {at} 31.5") == "OK hold rewarm in-temper"
      send_copies("A", 19, "READ {at} 31.5", "OK hold rewarm in-temper late")
    }

    expect send("A", "BATCH x dark") == "OK resumed 520"
    send_copies("A", 20, "READ 520 31.5", "OK hold rewarm in-temper late")
  })
}

test "a stopped clock goes by the rounded time, on one connection, even if that's behind" {
  with_server(() => {
    run_batch("A", "x", :dark, until: 300)
    expect send("B", "BATCH x dark") == "OK resumed 300"
    for copies in 0..20 {
      expect send("A", "READ 290.0001{copies} 27.5") == "OK hold cool not-yet late"
      expect send("B", "READ {310 + copies} 27.5") == "OK hold cool not-yet"
    }

    expect send("A", "READ 289.9995 27.5") == "OK heat melt lost-gap late"

    // Each further one is a gap too, so it starts the melting hold again.
    send_range("B", 330, 350, "47.5", "OK hold melt lost-gap")
    expect status_of("x").contains("hold=280")
    expect send("A", "READ 290 47.5") == "OK hold melt lost-gap late"
    expect status_of("x").contains("hold=300")
  })
}

// It moves 0.3 degrees for each heat or cool, but 20 seconds late.
test "a bowl that lags comes into temper if its recipe has no aims" {
  with_server(() => {
    expect send("A", "BATCH x long") == "OK new"
    var tenths = 200, moves: List<Int> = [0, 0], reply = ""
    for at in 0..=2400 by 10 {
      reply = send("A", "READ {at} {tenths / 10}.{tenths % 10}")
      moves.push(match reply.words().get(1) else "" {
        "heat" => 3
        "cool" => -3
        else => 0
      })

      tenths += moves.remove(0)
    }

    expect reply == "OK hold rewarm in-temper"
  })
}

// Names batch b, and returns the time that the connection is told.
fn resume(connection: Str) -> Int {
  reply = send(connection, "BATCH b short")
  reply.trim_prefix("OK resumed ").to_int() else panic("BATCH got {reply}")
}

type Delivery = one | three | not_saved | reconnect
type Deliveries = List<(Machine, Delivery)> where it.size <= 16

// Both connections carry the same readings, each in order from the time that it was told. Every
// other one is below the band, so that it's kept if it can't be saved. This doesn't ask the model.
test "a good batch stays in temper, however its connections overlap" (deliveries: Deliveries) {
  with_server(() => {
    run_batch("first", "b", :short)
    var times = Machine.all.map(machine => resume(machine.name))
    for (machine, delivery) in deliveries {
      edit at = times[Int(machine)]
      match delivery {
        :one | :three => for _ in 0..(if delivery is :one { 1 } else { 3 }) {
          at += 10
          expect send(machine.name, steady_reading(at)).contains(" rewarm in-temper")
        }
        :not_saved => {
          fail_to_save(machine.name, steady_reading(at + 10))
          at = resume(machine.name)
        }
        :reconnect => {
          close(machine.name)
          at = resume(machine.name)
        }
      }
    }
  })
}

fn steady_reading(at: Int) -> Text { "READ {at} {if at % 20 == 0 { 31 } else { 30 }}" }
