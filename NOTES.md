# Notes

## Open questions about the spec
- **Is a batch still in temper after a gap in its readings?** We say no. From rewarming on, it could
  have overshot unseen, so it starts again from melting. Each recipe says how long a gap may be.
- **When is a batch first in temper?** We say once the rewarming hold is over, and not during it.
- **Does a batch that cools below its working band lose its temper?** The spec names only the upper
  limit, so it doesn't. The machine is told to heat.
- **Who restarts a batch that overshot?** We do, at once: the reply to that reading already steers
  toward melting.
- **May a machine skip readings that got no `OK`?** We trust it to send them again. If it doesn't,
  and its next reading leaves no gap, an overshoot is missed in three cases: it couldn't be saved and
  the server then restarted, it was sent behind a request that got `ERR`, or it was malformed, as
  with five decimals. The alternative is that any restart or error loses the temper from rewarming on.
- **Should a reading that arrives twice be ignored?** We can't tell it from a clock that jumped back,
  so it's late. If an old connection's readings overlap with those that are sent again, a good batch
  can lose its temper. The alternative is for `BATCH` to cut off the batch's other connections, which
  would drop an overshoot that's waiting on one, unless the machine sends it again.
- **Should a batch that's never ended expire?** We keep it, since its overshoot would go with it. So
  after 100,000 of those, no batch can start until one is ended, and no request lists their names.

## Rules that must always hold
1. My batch is never called in temper until it has been melted, cooled and rewarmed, in that order.
2. A segment ends when the readings have stayed in its band for the full holding time, and no sooner.
3. Once my batch goes over the limit, from rewarming on, it's out of temper until all three segments
   have been run again, even if it comes back to target.
4. Reconnecting never clears an overshoot, and nor does a restart of the server once it's saved.
5. My machine is told to heat below the running segment's band, to cool above it, and to hold in it.
6. Time that nobody measured never counts as holding time.

## Other rules
- A batch keeps the recipe that it began with, even if the file is later changed or the recipe removed.
- A reading counts toward one segment only. The one that ends a segment, or loses the temper, doesn't
  begin the next holding time.
- A reading that's both an overshoot and after a gap is reported as an overshoot.
- Several connections may name one batch, since a machine can reconnect before its old connection is
  known to be dead. All their readings count, so each batch needs a name of its own. Once one ends the
  batch, the others get `ERR no-batch` for a reading, and their `END` does nothing, even if the name
  has been used again.
- Readings that got `ERR not-saved` count against their batch. The hottest that's above the band, or
  else the coolest that's below it, is saved with the next reading, unless the server has restarted
  meanwhile. The rest count only if the machine sends them again. After `OK new` there are none.
- A connection is closed after 10 minutes of silence, or if a line takes over 30 seconds to arrive or
  is over 256 bytes. Its batch is kept.
- If a reply can't be sent, the requests that have arrived are still handled, but get no `OK`.
  The connection is then closed after a second of silence.
