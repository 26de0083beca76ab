// A failing disk: how the readings that got `ERR not-saved` count, and when they're forgotten.
import tasks
import server/scenarios { set_disk_fault, wait, write_bytes }
import ./steps {
  fail_to_save, follow_recipe, just_tempered, leave_stale_connection, restart, run_batch, send,
  send_copies, send_range, status_of, with_server,
}

with scenarios

test "an overshoot that couldn't be saved still counts, and only once" {
  with_server(() => {
    run_batch("before", "b", :short)
    set_disk_fault(:full)
    expect send("before", "READ 85 34") == "ERR not-saved"
    expect send("during", "BATCH b short\nREAD 88 32") == "OK resumed 80\nERR not-saved"

    set_disk_fault(:ok)
    expect send("after", "BATCH b short") == "OK resumed 80"
    expect send("after", "READ 90 31.5") == "OK heat melt lost-overshoot"
    expect send("after", "READ 100 46\nREAD 115 46\nREAD 130 46").ends_with("cool lost-overshoot")
  })
}

test "an unsaved stopped clock comes before unsaved cold, and an overshoot before both" {
  with_server(() => {
    run_batch("A", "x", :dark)
    send_copies("A", 19, "READ 500 31.5", "OK hold rewarm in-temper late")
    for connection in ["B", "C"] { expect send(connection, "BATCH x dark") == "OK resumed 500" }

    set_disk_fault(:full)
    expect send("B", "READ 510 20") == "ERR not-saved"
    expect send("A", "READ 500 31.5") == "ERR not-saved"
    expect status_of("x")
      == "OK dark melt lost-gap at=500 celsius=31.5 hold=300 work=- cold=- lost=500"
    expect send("C", "READ 505 40") == "ERR not-saved"
    expect status_of("x")
      == "OK dark melt lost-overshoot at=505 celsius=40 hold=300 work=- cold=- lost=505"
  })
}

test "an unsaved overshoot comes before unsaved cold, which isn't kept for the next run" {
  with_server(() => {
    run_batch("A", "x", :bar)
    fail_to_save("A", "READ 500 34")
    expect send("A", "BATCH x bar") == "OK resumed 500"
    fail_to_save("A", "READ 9000 20")
    expect send("A", "BATCH x bar") == "OK resumed 500"
    expect status_of("x")
      == "OK bar melt lost-overshoot at=500 celsius=31.5 hold=300 work=- cold=- lost=500"

    expect send("A", "READ 505 31.5") == "OK heat melt lost-overshoot"
    follow_recipe("A", :bar, from: 510, word: "lost-overshoot")
    expect status_of("x")
      == "OK bar rewarm in-temper at=1010 celsius=31.5 hold=0 work=120 cold=20 lost=-"
  })
}

test "STATUS counts an overshoot that couldn't be saved, and neither saves it nor drops it" {
  with_server(() => {
    run_batch("A", "x", :bar)
    lost = "OK bar melt lost-overshoot at=510 celsius=34 hold=300 work=- cold=- lost=510"
    fail_to_save("A", "READ 510 34")
    expect status_of("x") == lost
    expect status_of("x") == lost
    expect send("B", "BATCH x bar") == "OK resumed 500"
    expect send("B", "READ 520 31.5") == "OK heat melt lost-overshoot"
  })
}

test "STATUS shows an overshoot from when it arrives, while the disk is slow or failing" {
  with_server(() => {
    run_batch("A", "x", :bar)
    set_disk_fault(each(:slow(1s), :full, :error))
    _ = write_bytes("A", "READ 510 34\n", 10ms)
    for _ in 0..20 {
      expect status_of("x")
        == "OK bar melt lost-overshoot at=510 celsius=34 hold=300 work=- cold=- lost=510"
      expect send("viewer", "LIST") == "OK x"
    }
  })
}

test "a stopped clock's gap counts even if it couldn't be saved, though reconnecting ends the run" {
  (latest, celsius) = each((40, 27), (40, 40), (80, 31), (80, 15))
  with_server(() => {
    run_batch("machine", "b", :short, until: latest)
    request = "READ {latest} {celsius}"
    for _ in 0..19 { expect not send("machine", request).contains("lost") }
    fail_to_save("machine", request)

    expect status_of("b").starts_with("OK short melt lost-gap")
    expect send("machine", "BATCH b short") == "OK resumed {latest}"
    next = each(request, "READ {latest + 5} 14", "READ {latest + 5} 33")
    expect send("machine", next).starts_with("OK heat melt lost-gap")
    expect send("machine", "READ 90 46\nREAD 105 46\nREAD 120 46").ends_with("cool lost-gap")
  })
}

test "no warmer or cooler reading hides an unsaved one that's too cold or too old" {
  (celsius, word) = each(("28", "lost-cold"), ("31.5", "lost-age"))
  other = each("610 32.5", "610 20", "595 20")
  with_server(() => {
    run_batch("A", "x", :bar)
    send_range("A", 510, 600, "31.5", "OK hold rewarm in-temper")
    lost = "OK bar melt {word} at=625 celsius={celsius} hold=300 work=- cold=- lost=625"
    fail_to_save("A", "READ 625 {celsius}")
    expect send("A", "BATCH x bar") == "OK resumed 600"
    expect status_of("x") == lost
    fail_to_save("A", "READ {other}")
    expect send("A", "BATCH x bar") == "OK resumed 600"
    expect status_of("x") == lost
    expect send("A", "READ {other}").starts_with("OK heat melt {word}")
    expect status_of("x").ends_with("lost=625")
  })
}

test "of several unsaved readings that are cold or too old, the latest is the one that waits" {
  with_server(() => {
    run_batch("A", "x", :bar)
    send_range("A", 510, 600, "31.5", "OK hold rewarm in-temper")
    fail_to_save("A", "READ 610 20")
    expect send("A", "BATCH x bar") == "OK resumed 600"
    fail_to_save("A", "READ 625 28")
    expect send("A", "BATCH x bar") == "OK resumed 600"
    expect status_of("x")
      == "OK bar melt lost-cold at=625 celsius=28 hold=300 work=- cold=- lost=625"
    fail_to_save("A", "READ 626 32.5")
    expect send("A", "BATCH x bar") == "OK resumed 600"
    expect status_of("x")
      == "OK bar melt lost-age at=626 celsius=32.5 hold=300 work=- cold=- lost=626"
    expect send("A", "READ 627 19") == "OK heat melt lost-age"
  })
}

test "unsaved cold time counts once, whether or not the reading is sent again" {
  with_server(() => {
    run_batch("A", "x", :bar)
    expect send("B", "BATCH x bar") == "OK resumed 500"
    expect send("A", "READ 505 31.5") == "OK hold rewarm in-temper"
    fail_to_save("A", "READ 510 -0.5")
    expect send("A", "BATCH x bar") == "OK resumed 505"
    expect status_of("x")
      == "OK bar rewarm in-temper at=510 celsius=-0.5 hold=0 work=110 cold=15 lost=-"

    if each(true, false) {
      expect send("B", "READ 510 -0.5") == "OK heat rewarm in-temper"
    }

    expect send("B", "READ 520 32.5") == "OK cool rewarm in-temper"
    expect status_of("x")
      == "OK bar rewarm in-temper at=520 celsius=32.5 hold=0 work=100 cold=15 lost=-"
  })
}

test "a reading below the band starts the holding time again, even if it couldn't be saved" {
  with_server(() => {
    expect send("before", "BATCH b short\nREAD 5 46\nREAD 20 46").ends_with("OK hold melt not-yet")
    fail_to_save("before", "READ 25 40")
    expect send("after", "BATCH b short") == "OK resumed 20"
    expect send("after", "READ 35 46") == "OK hold melt not-yet"
    expect send("after", "READ 50 46\nREAD 65 46") == "OK hold melt not-yet\nOK cool cool not-yet"
  })
}

// Where a reading is, by the band of the segment that's running.
type Place = below | bottom | top | above

// This doesn't know how the server keeps unsaved readings, and doesn't ask the model.
test "a segment ends just if its readings stayed in the band, saved or not" {
  (end, low, high, if_held, if_not) = each(
    (30, 45, 50, "cool cool not-yet", "hold melt not-yet"),
    (60, 27, 28, "heat rewarm not-yet", "hold cool not-yet"),
    (80, 31, 32, "hold rewarm in-temper", "hold rewarm not-yet"),
  )
  unsaved = [each(Place.all), each(Place.all), each(Place.all)]
  with_server(() => {
    run_batch("machine", "b", :short, until: end - 10)
    set_disk_fault(:full)
    for index, place in unsaved {
      celsius = match place {
        :below => low - 1
        :bottom => low
        :top => high
        :above => high + 1
      }

      expect send("machine", "READ {end - 4 + index} {celsius}") == "ERR not-saved"
      expect send("machine", "BATCH b short") == "OK resumed {end - 10}"
    }

    set_disk_fault(:ok)
    has_stayed = unsaved.all(place => place is :bottom | :top)
    expect send("machine", "READ {end} {low}") == "OK {if has_stayed { if_held } else { if_not }}"
  })
}

test "an unsaved reading goes by what its own connection knew, and not the one that saves it" {
  (failing, saving, reply) =
    each(("A", "B", "OK hold rewarm in-temper"), ("B", "A", "OK heat melt lost-gap"))
  with_server(() => {
    run_batch("A", "x", :long)
    expect send("B", "BATCH x long") == "OK resumed 500"
    send_range("B", 510, 570, "31.5", "OK hold rewarm in-temper")
    fail_to_save(failing, "READ 510 30")
    expect send(saving, "READ 580 31.5") == reply
  })
}

test "while cooling, an unsaved jump of the clock counts only if it's the reading that waits" {
  (celsius, reply) = each(("27.5", "OK hold cool not-yet"), ("18", "OK heat melt lost-gap"))
  with_server(() => {
    run_batch("A", "x", :dark, until: 300)
    fail_to_save("A", "READ 0 {celsius}")
    expect send("B", "BATCH x dark") == "OK resumed 300"
    expect send("B", "READ 310 27.5") == reply
  })
}

test "any other unsaved reading waits for the next one, even if it's hot before rewarming" {
  with_server(() => {
    (latest, celsius) = each((80, 20), (80, 33), (40, 40), (10, 60))
    run_batch("machine", "b", :short, until: latest)
    fail_to_save("machine", "READ {latest + 5} {celsius}")
    wait(10s)
    expect status_of("b").contains("at={latest + 5} celsius={celsius}")
    expect send("machine", "BATCH b short") == "OK resumed {latest}"
  })
}

test "unsaved cold time isn't saved by itself, so a restart forgets it" {
  with_server(() => {
    run_batch("A", "x", :dark)
    fail_to_save("A", "READ 510 20")
    wait(5s)
    expect status_of("x")
      == "OK dark rewarm in-temper at=510 celsius=20 hold=0 work=14390 cold=290 lost=-"

    restart(:clean_stop)
    expect send("B", "STATUS x") == just_tempered
  })
}

// Starts batch b anew. A reading from the last batch of that name would make this one's late.
fn expect_fresh_batch(connection: Str) {
  expect send(connection, "BATCH b short\nREAD 0 22") == "OK new\nOK heat melt not-yet"
}

test "END forgets a reading that couldn't be saved" {
  with_server(() => {
    run_batch("overheated", "b", :short)
    fail_to_save("overheated", "READ 85 34")
    expect send("machine", "BATCH b short\nEND") == "OK resumed 80\nOK"
    expect_fresh_batch("machine")
  })
}

test "an END that couldn't be saved leaves an unsaved overshoot with its batch" {
  with_server(() => {
    run_batch("overheated", "b", :short)
    fail_to_save("overheated", "READ 85 34")
    set_disk_fault(:full)
    expect send("ender", "BATCH b short\nEND") == "OK resumed 80\nERR not-saved"
    set_disk_fault(:ok)
    expect send("machine", "BATCH b short\nREAD 90 31.5")
      == "OK resumed 80\nOK heat melt lost-overshoot"
  })
}

test "whatever fails during END, a batch that starts anew inherits no reading" {
  with_server(() => {
    run_batch("overheated", "b", :short)
    fail_to_save("overheated", "READ 85 34")
    expect send("ender", "BATCH b short") == "OK resumed 80"
    ended = simulate(() => send("ender", "END"))

    reply = send("machine", "BATCH b short")
    if reply == "OK new" {
      expect send("machine", "READ 0 22") == "OK heat melt not-yet"
    } else {
      // The overshoot may have been saved meanwhile.
      expect (reply == "OK resumed 80" or reply == "OK resumed 85") and ended != "OK"
    }
  })
}

test "a batch that starts while END is being saved inherits no reading" {
  with_server(() => {
    run_batch("overheated", "b", :short)
    fail_to_save("overheated", "READ 85 34")
    expect send("ender", "BATCH b short") == "OK resumed 80"
    (ended, started) = simulate(only: [], () => {
      tasks.all(() => send("ender", "END"), () => send("machine", "BATCH b short\nREAD 0 22"))
    })

    expect ended == "OK"
    if started.starts_with("OK new") { expect started == "OK new\nOK heat melt not-yet" }
  })
}

test "a reading for a batch that has ended isn't kept for the next one, even if the disk is down" {
  with_server(() => {
    run_batch("stale", "b", :short)
    expect send("ender", "BATCH b short\nEND") == "OK resumed 80\nOK"
    set_disk_fault(:error)
    expect send("other", "BATCH other short") == "ERR not-saved"
    expect send("stale", "READ 85 34") == "ERR not-saved"

    set_disk_fault(:ok)
    wait(30s)  // The store recovers in this time.
    expect_fresh_batch("machine")
  })
}

test "a connection to a batch that has ended can't add or drop the next one's unsaved reading" {
  with_server(() => {
    leave_stale_connection("stale", "b")
    run_batch("overheated", "b", :short)
    fail_to_save("overheated", "READ 85 34")
    (request, reply) = each(("READ 90 60", "ERR no-batch"), ("END", "OK"))
    expect send("stale", request) == reply
    expect send("machine", "BATCH b short\nREAD 86 31.5")
      == "OK resumed 80\nOK heat melt lost-overshoot"
  })
}
