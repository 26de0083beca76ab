// The age and the cold time of a batch that's in temper.
import tasks
import server/scenarios { power_loss, start, write_file }
import ../fixtures { long_json }
import ./recipes { recipes_file }
import ./steps { follow_recipe, run_batch, send, send_range, status_of, with_server }

with scenarios

test "a batch that's too old is lost until all three segments are run again" {
  with_server(() => {
    run_batch("A", "x", :bar)
    expect status_of("x")
      == "OK bar rewarm in-temper at=500 celsius=31.5 hold=0 work=120 cold=20 lost=-"
    expect send("A", "READ 510 30") == "OK heat rewarm in-temper"
    send_range("A", 520, 620, "31.5", "OK hold rewarm in-temper")
    expect status_of("x")
      == "OK bar rewarm in-temper at=620 celsius=31.5 hold=0 work=0 cold=20 lost=-"
    expect send("A", "READ 620.001 31.5") == "OK heat melt lost-age"

    send_range("A", 630, 920, "46", "OK hold melt lost-age")
    expect send("A", "READ 930 46") == "OK cool cool lost-age"
    send_range("A", 940, 980, "27.5", "OK hold cool lost-age")
    expect status_of("x")
      == "OK bar cool lost-age at=980 celsius=27.5 hold=80 work=- cold=- lost=620.001"
    send_range("A", 990, 1050, "27.5", "OK hold cool lost-age")
    expect send("A", "READ 1060 27.5") == "OK heat rewarm lost-age"
    send_range("A", 1070, 1120, "31.5", "OK hold rewarm lost-age")
    expect send("A", "READ 1130 31.5") == "OK hold rewarm in-temper"
    expect status_of("x")
      == "OK bar rewarm in-temper at=1130 celsius=31.5 hold=0 work=120 cold=20 lost=-"
  })
}

test "cold time builds up below the floor, and warming up gives none back" {
  with_server(() => {
    run_batch("A", "x", :bar)
    expect send("A", "READ 510 29") == "OK heat rewarm in-temper"
    expect send("A", "READ 520 28.9") == "OK heat rewarm in-temper"
    expect send("A", "READ 530 31.5") == "OK hold rewarm in-temper"
    expect send("A", "READ 540 28") == "OK heat rewarm in-temper"
    expect status_of("x")
      == "OK bar rewarm in-temper at=540 celsius=28 hold=0 work=80 cold=0 lost=-"
    expect send("A", "READ 540.001 28.9999") == "OK heat melt lost-cold"
  })
}

test "a second machine that uses a batch's name adds to its cold time" {
  with_server(() => {
    run_batch("A", "x", :dark)
    expect send("B", "BATCH x dark") == "OK resumed 500"
    expect send("B", "READ 505 22") == "OK heat rewarm in-temper"
    expect send("A", "READ 510 31.5") == "OK hold rewarm in-temper"
    expect status_of("x")
      == "OK dark rewarm in-temper at=510 celsius=31.5 hold=0 work=14390 cold=295 lost=-"
  })
}

test "a working life outlasts a restart and an edit to the file, and late readings use none of it" {
  with_server(() => {
    run_batch("A", "x", :bar)
    expect send("A", "READ 512.5 28") == "OK heat rewarm in-temper"
    power_loss()
    write_file("recipes.json", recipes_file([("bar", long_json)]))
    start([])

    expect send("B", "BATCH x bar") == "OK resumed 512.5"
    expect send("B", "READ 512.5 28") == "OK heat rewarm in-temper late"
    expect send("B", "READ 505 20") == "OK heat rewarm in-temper late"
    expect status_of("x")
      == "OK bar rewarm in-temper at=512.5 celsius=28 hold=0 work=107.5 cold=7.5 lost=-"
    expect send("B", "READ 521 28") == "OK heat melt lost-cold"
  })
}

test "a loss is reported as the first of overshoot, gap, cold and age" {
  (request, word) = each(
    ("READ 630 31.5", "lost-age"),
    ("READ 630 28", "lost-cold"),
    ("READ 631 28", "lost-gap"),
    ("READ 631 34", "lost-overshoot"),
  )
  with_server(() => {
    run_batch("A", "x", :bar)
    send_range("A", 510, 600, "31.5", "OK hold rewarm in-temper")
    expect send("A", request) == "OK heat melt {word}"
  })
}

test "a floor by itself allows no cold time, but applies only in temper" {
  with_server(() => {
    expect send("A", "BATCH x strict") == "OK new"
    expect status_of("x") == "OK strict melt not-yet at=- celsius=- hold=300 work=- cold=- lost=-"
    follow_recipe("A", :strict, until: 430)
    expect send("A", "READ 440 28") == "OK heat rewarm not-yet"
    send_range("A", 450, 500, "31.5", "OK hold rewarm not-yet")
    expect send("A", "READ 510 31.5") == "OK hold rewarm in-temper"
    expect status_of("x")
      == "OK strict rewarm in-temper at=510 celsius=31.5 hold=0 work=- cold=0 lost=-"
    expect send("A", "READ 511 28.9") == "OK heat melt lost-cold"
  })
}

test "cold time counts once when two connections send it at the same time, while a third looks" {
  with_server(() => {
    run_batch("old", "b", :short_life)
    expect send("new", "BATCH b short_life") == "OK resumed 80"
    backlog = "READ 85 28\nREAD 90 33\nREAD 95 27"
    simulate(only: [], () => {
      (_, _, status) =
        tasks.all(() => send("old", backlog), () => send("new", backlog), () => status_of("b"))
      expect status.starts_with("OK short_life rewarm in-temper")
    })

    expect status_of("b")
      == "OK short_life rewarm in-temper at=95 celsius=27 hold=0 work=30 cold=0 lost=-"
  })
}
