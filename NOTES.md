# Notes

## Open questions about the spec
- **Should a jump of the clock count if its reading got `ERR not-saved`, and is never sent again?** We
  take it that it counts only if it's the reading that waits, by the list below. So while cooling, a
  machine that drops such a reading, and whose clock then comes right, escapes rule 17. A stopped
  clock's reading always waits, since sending it again wouldn't show the gap. A restart forgets both.
- **Should a temperature that's too far below 0 to be rounded, such as -1e38, get `ERR bad-probe`?** We
  take it that it still gets `ERR bad-arguments`, like any number that's too large.

## Rules that must always hold
1. My batch is never called in temper until it has been melted, cooled and rewarmed, in that order.
2. A segment ends when the readings have stayed in its band for the full holding time, and no sooner.
3. Once my batch goes over the limit, from rewarming on, it's out of temper until all three segments
   have been run again, even if it comes back to target.
4. Reconnecting never clears an overshoot, and nor does a restart of the server once it's saved, or
   once the disk has worked for 5 seconds.
5. My machine is told to heat below the running segment's band, and to cool above it, however near
   the aim is. In the band, it's told to heat if it's more than 0.1 °C below the segment's aim, to cool
   if it's more than 0.1 °C above, and to hold otherwise, or if there's no aim.
6. Time that nobody measured never counts as holding time.
7. Going over the limit, from rewarming on, loses my batch's temper, whichever connection reports it
   and however late.
8. A late reading never ends a segment, puts my batch in temper or clears a loss.
9. A clock that jumps back by more than the allowed gap, on one connection or against the T that it
   was told, is still a gap. So is one that has stopped for over 20 readings on one connection.
10. My batch is never called in temper once its readings show more age or cold time than its recipe
    allows. Only running all three segments again gives any back.
11. `STATUS` never calls my batch in temper while the server holds an overshoot against it, even one
    that it couldn't save.
12. Looking changes nothing: a `STATUS` or `LIST` that's answered `OK` alters no later reply, on any
    connection.
13. If my batch was already saved as in temper, readings that got `ERR not-saved` show age and cold
    time, for rule 10, until the server restarts.
14. An aim changes only the action. My batch's segment, temper and times are just what they'd be
    without it.
15. My batch keeps the aims that it began with, even if the file changes and the server restarts.
16. A reading below -30 °C never gets `heat`, and changes nothing about my batch.
17. After any gap while cooling, other than a jump forward of 600 seconds or less, my batch isn't in
    temper until all three segments have been run again.

## Other rules
- A batch is in temper only once the rewarming hold is over. Cooling below the working band loses the
  temper only by the recipe's `floor`. A restart or an error doesn't lose it.
- A lost batch starts melting at once: the reply to that reading already steers toward melting.
- A batch is kept until it's ended, and ages only by its readings, never by the server's clock.
- An empty recipes file, `{}`, is allowed, since running batches can still finish.
- A batch keeps the recipe that it began with, even if the file is later changed or the recipe removed.
- A reading counts toward one segment only. The one that ends a segment, or loses the temper, doesn't
  begin the next holding time.
- If one reading gives several causes of a loss, the first of overshoot, gap, cold and age is reported.
- A reading that's sent again can be a gap like any other, even if only its reply was lost.
- A time goes by its rounded value, so -0.0004 is taken as 0. From -0.0005 down, it's refused.
- A reading with a bad time gets `ERR bad-arguments`, even if its probe is broken too.
- Several connections may name one batch, since a machine can reconnect before its old connection is
  known to be dead. `BATCH` doesn't cut off the others. All their readings count, so each batch needs
  a name of its own. Once one ends the batch, the others get `ERR no-batch` for a reading, and their
  `END` does nothing, even if the name has been used again.
- Readings that got `ERR not-saved` count against their batch. One waits to be saved with the next
  reading, unless the server restarts meanwhile, and it's the one that `STATUS` counts. It's the first
  of these that there is:
  1. The hottest, if it's an overshoot.
  2. The first that's a gap because its clock had stopped. Sending it again wouldn't show that.
  3. In temper, the latest that's below the floor or past the working time, and isn't late.
  4. The hottest that's above the band, or else the coolest that's below it.

  For 1 and 4 the next reading is a candidate too, and if it's chosen, it's saved alone. A late one
  goes by the time that its own connection knew of. An overshoot is also saved by itself, once the
  disk works. Either way, the rest count only if the machine sends them again.
  After `OK new` there are none. The cold time of 3 runs from the last saved reading, which can be too
  much if a machine moves on without sending the others again.
- A connection is closed after 10 minutes of silence, or if a line takes over 30 seconds to arrive or
  is over 256 bytes. Its batch is kept.
- If a reply can't be sent, the requests that have arrived are still handled, but get no `OK`.
  The connection is then closed after a second of silence.
