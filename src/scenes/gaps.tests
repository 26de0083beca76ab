// Clocks that jump or stop. late_readings.tests has more on clocks that jump back.
import server/scenarios
import ./steps { just_tempered, run_batch, send, send_copies, send_range, status_of, with_server }

with scenarios

test "chocolate that was left overnight while cooling has to be melted again" {
  with_server(() => {
    run_batch("A", "x", :dark, until: 300)
    expect send("B", "BATCH x dark") == "OK resumed 300"
    expect send("B", "READ 86400 18") == "OK heat melt lost-gap"
    expect status_of("x")
      == "OK dark melt lost-gap at=86400 celsius=18 hold=300 work=- cold=- lost=86400"
    send_range("B", 86410, 86530, "27.5", "OK heat melt lost-gap")
    send_range("B", 86540, 86600, "31.5", "OK heat melt lost-gap")
  })
}

test "while cooling, a jump of 600 seconds starts the hold again, and a longer one is a loss" {
  with_server(() => {
    run_batch("A", "x", :dark, until: 300)
    send_range("A", 310, 400, "27.5", "OK hold cool not-yet")
    expect send("A", "READ 1000 27.5") == "OK hold cool not-yet"
    expect status_of("x")
      == "OK dark cool not-yet at=1000 celsius=27.5 hold=120 work=- cold=- lost=-"
    expect send("A", "READ 1600.001 47.5") == "OK hold melt lost-gap"
    expect status_of("x")
      == "OK dark melt lost-gap at=1600.001 celsius=47.5 hold=300 work=- cold=- lost=1600.001"
  })
}

test "while cooling, a clock that jumps back is a loss" {
  with_server(() => {
    run_batch("A", "x", :dark, until: 300)
    expect send("B", "BATCH x dark") == "OK resumed 300"
    expect send("B", "READ 270 47.5") == "OK cool cool not-yet late"
    expect send("B", "READ 0 18") == "OK heat melt lost-gap late"
    expect status_of("x")
      == "OK dark melt lost-gap at=300 celsius=47.5 hold=300 work=- cold=- lost=0"
  })
}

test "a stopped clock leaves a gap from the 21st reading on, and looking doesn't hide it" {
  with_server(() => {
    run_batch("A", "x", :dark)
    send_copies("A", 19, "READ 500 15", "OK heat rewarm in-temper late")
    expect send("A", "STATUS x") == just_tempered
    expect send("A", "READ 500 15") == "OK heat melt lost-gap late"
    expect send("A", "STATUS x")
      == "OK dark melt lost-gap at=500 celsius=31.5 hold=300 work=- cold=- lost=500"
  })
}

test "while melting, a long jump or a stopped clock only starts the hold again" {
  with_server(() => {
    run_batch("A", "x", :dark, until: 290)
    send_range("A", 86400, 86420, "47.5", "OK hold melt not-yet")
    send_copies("A", 19, "READ 86420 47.5", "OK hold melt not-yet late")
    expect send("A", "LIST") == "OK x"
    expect send("A", "STATUS x")
      == "OK dark melt not-yet at=86420 celsius=47.5 hold=280 work=- cold=- lost=-"

    expect send("A", "READ 86420 47.5") == "OK hold melt not-yet late"
    expect send("A", "STATUS x")
      == "OK dark melt not-yet at=86420 celsius=47.5 hold=300 work=- cold=- lost=-"
  })
}

test "a stopped clock's count starts again with another time, or with BATCH" {
  with_server(() => {
    run_batch("A", "x", :dark)
    for at in [510, 520] {
      expect send("A", "READ {at} 31.5") == "OK hold rewarm in-temper"
      send_copies("A", 19, "READ {at} 31.5", "OK hold rewarm in-temper late")
    }

    expect send("A", "BATCH x dark") == "OK resumed 520"
    send_copies("A", 20, "READ 520 31.5", "OK hold rewarm in-temper late")
  })
}

test "a stopped clock goes by the rounded time, on one connection, even if that's behind" {
  with_server(() => {
    run_batch("A", "x", :dark, until: 300)
    expect send("B", "BATCH x dark") == "OK resumed 300"
    for copies in 0..20 {
      expect send("A", "READ 290.0001{copies} 27.5") == "OK hold cool not-yet late"
      expect send("B", "READ {310 + copies} 27.5") == "OK hold cool not-yet"
    }

    expect send("A", "READ 289.9995 27.5") == "OK heat melt lost-gap late"

    // Each further one is a gap too, so it starts the melting hold again.
    send_range("B", 330, 350, "47.5", "OK hold melt lost-gap")
    expect status_of("x").contains("hold=280")
    expect send("A", "READ 290 47.5") == "OK hold melt lost-gap late"
    expect status_of("x").contains("hold=300")
  })
}
