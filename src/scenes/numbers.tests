// Rounding a reading's numbers, and refusing those that can't be right.
import server/scenarios { set_disk_fault, write_bytes }
import ./steps { just_tempered, run_batch, send, status_of, with_server }

with scenarios

test "an overshoot with many decimals counts" {
  with_server(() => {
    run_batch("A", "x", :long)
    expect send("A", "READ 510 33.300000000000004") == "OK heat melt lost-overshoot"
    expect send("B", "BATCH x long") == "OK resumed 510"
    expect send("B", "READ 520 31.5") == "OK heat melt lost-overshoot"
  })
}

test "the band and the limit go by the rounded temperature" {
  with_server(() => {
    run_batch("A", "x", :long)
    expect send("A", "READ 510 30.99995") == "OK hold rewarm in-temper"
    expect send("A", "READ 520 30.999949") == "OK heat rewarm in-temper"
    expect send("A", "READ 530 33.00004999") == "OK cool rewarm in-temper"
    expect send("A", "READ 540 33.00005") == "OK heat melt lost-overshoot"
  })
}

test "lateness, and the time that BATCH gives, go by the rounded time" {
  with_server(() => {
    expect send("A", "BATCH x long") == "OK new"
    expect send("A", "READ 1800000000.1234567 22") == "OK heat melt not-yet"
    expect send("B", "BATCH x long") == "OK resumed 1800000000.123"
    expect send("B", "READ 1800000000.1234 22") == "OK heat melt not-yet late"
    expect send("B", "READ 1800000000.1235 22") == "OK heat melt not-yet"
    expect send("B", "READ 1800000001 22.00001x") == "ERR bad-arguments"
  })
}

test "a bad time, or a number that's too large or badly written, is refused and changes nothing" {
  with_server(() => {
    run_batch("A", "x", :dark)
    for request in ["READ -1 -127", "READ 510 -1e38", "READ 510 40,5"] {
      expect send("A", "BATCH x dark") == "OK resumed 500"
      expect send("A", request) == "ERR bad-arguments"
    }

    expect status_of("x") == just_tempered
  })
}

test "a broken probe is refused, and the time that it was broken is a gap" {
  with_server(() => {
    run_batch("A", "x", :dark)
    reply = write_bytes("A", "READ 510 -127\n", 10s)
    expect reply.bytes() == "ERR bad-probe\n"
    expect reply.is_closed()

    expect send("B", "STATUS x") == just_tempered
    expect send("B", "BATCH x dark") == "OK resumed 500"
    expect send("B", "READ 810 31.5") == "OK heat melt lost-gap"
  })
}

test "a probe is broken if its rounded reading is below -30, but never for a high one" {
  with_server(() => {
    run_batch("A", "x", :dark)
    expect send("A", "READ 510 -30.00004") == "OK heat rewarm in-temper"
    expect send("A", "READ 520 -30.00005") == "ERR bad-probe"

    expect send("B", "BATCH x dark") == "OK resumed 510"
    expect send("B", "READ 530 31.5") == "OK hold rewarm in-temper"
    expect send("B", "STATUS x")
      == "OK dark rewarm in-temper at=530 celsius=31.5 hold=0 work=14370 cold=290 lost=-"
    expect send("B", "READ 540 850") == "OK cool melt lost-overshoot"
  })
}

test "a broken probe is refused with no batch open, and doesn't wait for a disk that's full" {
  with_server(() => {
    run_batch("A", "x", :dark)
    expect send("stranger", "READ 510 -127") == "ERR bad-probe"
    set_disk_fault(:full, optional: true)
    expect send("A", "READ 510 -127") == "ERR bad-probe"
    expect status_of("x") == just_tempered
  })
}
