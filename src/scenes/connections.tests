// The limits on a line, and when a connection is closed.
import server/scenarios { set_disk_fault, wait, write_bytes }
import ./steps { run_batch, send, with_server }

with scenarios

test "a line that isn't a valid request, or is too long, closes the connection" {
  with_server(() => {
    for (line, refusal) in [
      ("HELLO", "unknown-command"),
      ("READ 0", "bad-arguments"),
      ("x".repeat(300), "too-long"),
    ] {
      reply = write_bytes(refusal, "{line}\nBATCH b short\n", 1s)
      expect reply.bytes() == "ERR {refusal}\n"
      expect reply.is_closed()
    }

    expect send("machine", "BATCH b long") == "OK new"
  })
}

test "a line may have 256 bytes, and no more" {
  with_server(() => {
    expect send("machine", "BATCH b short".pad_end(256)) == "OK new"
    expect send("machine", "READ 0 22".pad_end(257)) == "ERR too-long"
  })
}

fn is_closed_within(connection: Str, time: Duration) -> Bool {
  reply = write_bytes(connection, "", time)
  expect reply.bytes().is_empty()
  reply.is_closed()
}

test "a connection is closed after 10 minutes of silence, and its batch is kept" {
  with_server(() => {
    run_batch("quiet", "b", :short)
    expect not is_closed_within("quiet", 9m + 59s)
    expect is_closed_within("quiet", 2s)
    expect send("after", "BATCH b short\nREAD 90 31.5") == "OK resumed 80\nOK hold rewarm in-temper"
  })
}

test "a line has 30 seconds to arrive, however it trickles in, and half of one doesn't count" {
  with_server(() => {
    run_batch("slow", "b", :short)
    expect not write_bytes("slow", "READ 85", 20s).is_closed()
    expect not write_bytes("slow", " 3", 9s).is_closed()
    expect is_closed_within("slow", 2s)
    expect send("after", "BATCH b short") == "OK resumed 80"
  })
}

test "the time that a line spends waiting for its turn doesn't count against its 30 seconds" {
  with_server(() => {
    run_batch("machine", "b", :short)
    set_disk_fault(:slow(1s))
    backlog = "READ 79 31.5\nREAD 80 31.5\n".repeat(20)
    expect write_bytes("machine", "{backlog}READ 90", 10ms).bytes().is_empty()
    wait(50s)
    _ = write_bytes("machine", "", 1s)
    expect send("machine", " 31.5") == "OK hold rewarm in-temper"
  })
}
