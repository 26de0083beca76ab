// STATUS and LIST. What STATUS shows of a rule is tested with that rule.
import server/scenarios
import ./steps { run_batch, send, send_range, with_server }

with scenarios

test "a plain recipe has no working life, and looking keeps a connection's batch and time" {
  with_server(() => {
    expect send("A", "BATCH y bar") == "OK new"
    run_batch("A", "x", :long)
    send_range("A", 510, 1000, "18", "OK heat rewarm in-temper")
    expect send("A", "STATUS x")
      == "OK long rewarm in-temper at=1000 celsius=18 hold=0 work=- cold=- lost=-"
    expect send("A", "STATUS y")
      == "OK bar melt not-yet at=- celsius=- hold=300 work=- cold=- lost=-"
    expect send("A", "READ 969 31.5") == "OK heat melt lost-gap late"
    expect send("A", "STATUS z") == "ERR no-batch"
  })
}

test "LIST gives 20 names at a time, in byte order" {
  with_server(() => {
    expect send("viewer", "LIST") == "OK"
    for number in 1..=21 {
      expect send("A", "BATCH b{number.zero_pad(2)} bar") == "OK new"
    }

    expect send("B", "BATCH Z bar") == "OK new"
    expect send("viewer", "LIST")
      == "OK Z b01 b02 b03 b04 b05 b06 b07 b08 b09 b10 b11 b12 b13 b14 b15 b16 b17 b18 b19"
    expect send("viewer", "LIST b19") == "OK b20 b21"
    expect send("viewer", "LIST b2") == "OK b20 b21"

    expect send("A", "END") == "OK"
    expect send("viewer", "LIST b20") == "OK"
    expect send("viewer", "LIST a b") == "ERR bad-arguments"
  })
}
