# Notes

## Open questions about the spec
- **Should a machine send again a reading that got no `OK`, if it isn't after T?** It has to send each
  such reading again, but one that's more than the allowed gap before T is a gap. So a machine that
  sends far ahead of its replies can spoil a good batch that way, if the readings were saved and only
  the replies were lost. We keep both rules, and README.md advises waiting for each reply.
- **Is a time such as -0.0004 below 0?** We go by the rounded value, as every other rule does, so it's
  taken as 0. From -0.0005 down, it's refused.

## Rules that must always hold
1. My batch is never called in temper until it has been melted, cooled and rewarmed, in that order.
2. A segment ends when the readings have stayed in its band for the full holding time, and no sooner.
3. Once my batch goes over the limit, from rewarming on, it's out of temper until all three segments
   have been run again, even if it comes back to target.
4. Reconnecting never clears an overshoot, and nor does a restart of the server once it's saved.
5. My machine is told to heat below the running segment's band, to cool above it, and to hold in it.
6. Time that nobody measured never counts as holding time.
7. Going over the limit, from rewarming on, loses my batch's temper, whichever connection reports it
   and however late.
8. A late reading never ends a segment, puts my batch in temper or clears a loss.
9. A clock that jumps back by more than the allowed gap, on one connection or against the T that it
   was told, is still a gap.

## Other rules
- A batch is in temper only once the rewarming hold is over. Cooling below the working band doesn't of
  itself lose the temper, and nor does a restart or an error.
- A lost batch starts melting at once: the reply to that reading already steers toward melting.
- A batch never expires, and no request lists the batches' names.
- An empty recipes file, `{}`, is allowed, since running batches can still finish.
- A batch keeps the recipe that it began with, even if the file is later changed or the recipe removed.
- A reading counts toward one segment only. The one that ends a segment, or loses the temper, doesn't
  begin the next holding time.
- A reading that's both an overshoot and after a gap is reported as an overshoot.
- Several connections may name one batch, since a machine can reconnect before its old connection is
  known to be dead. `BATCH` doesn't cut off the others. All their readings count, so each batch needs
  a name of its own. Once one ends the batch, the others get `ERR no-batch` for a reading, and their
  `END` does nothing, even if the name has been used again.
- Readings that got `ERR not-saved` count against their batch. The hottest that's above the band, or
  else the coolest that's below it, is saved with the next reading, unless the server has restarted
  meanwhile. If it's late, it goes by the time that its own connection knew of. The rest count only
  if the machine sends them again. After `OK new` there are none.
- A connection is closed after 10 minutes of silence, or if a line takes over 30 seconds to arrive or
  is over 256 bytes. Its batch is kept.
- If a reply can't be sent, the requests that have arrived are still handled, but get no `OK`.
  The connection is then closed after a second of silence.
