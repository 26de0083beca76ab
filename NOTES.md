# Notes

## Rules that must always hold
1. My batch is never called in temper until it has been melted, cooled and rewarmed, in that order.
2. A segment ends when the readings have stayed in its band for the full holding time, and no sooner.
   Time that nobody measured never counts as holding time.
3. Once my batch goes over the limit, from rewarming on, it's out of temper until all three segments
   have been run again. That holds whichever connection reports it and however late, and even if the
   batch comes back to target.
4. While the server holds an overshoot, saved or not, reconnecting never clears it and `STATUS` never
   calls my batch in temper. Nor does a restart clear it, once it's saved or the disk has worked for
   5 seconds.
5. A late reading never ends a segment, puts my batch in temper or clears a loss.
6. A clock that jumps back by more than the allowed gap, on one connection or against the T that it
   was told, leaves a gap. So does one that has stopped for over 20 readings on one connection.
7. After any gap while cooling, other than a jump forward of 600 seconds or less, my batch isn't in
   temper until all three segments have been run again. A jump of the clock that got `ERR not-saved`,
   and isn't sent again, counts only if it's the reading that waits, by the list below.
8. My batch is never called in temper once its readings show more age or cold time than its recipe
   allows, and only running all three segments again gives any back. If it was already saved as in
   temper, that includes readings that got `ERR not-saved`, until the server restarts.
9. My machine is told to heat below the running segment's band, and to cool above it, however near
   the aim is. In the band, it's told to heat if it's more than 0.1 °C below the segment's aim, to cool
   if it's more than 0.1 °C above, and to hold otherwise, or if there's no aim. An aim changes nothing
   else: my batch's segment, temper and times are just what they'd be without it.
10. My batch keeps the recipe and aims that it began with, even if they're changed in the file or
    removed from it, and the server restarts.
11. A reading below -30 °C never gets `heat`, and changes nothing about my batch.
12. Looking changes nothing: a `STATUS` or `LIST` that's answered `OK` alters no later reply, on any
    connection.

## Other rules
- A batch is in temper only once the rewarming hold is over. Cooling below the working band loses the
  temper only by the recipe's `floor`. A restart or an error doesn't lose it.
- A batch is kept until it's ended.
- An empty recipes file, `{}`, is allowed, since running batches can still finish.
- A reading counts toward one segment only. The one that ends a segment, or loses the temper, doesn't
  begin the next holding time.
- If one reading gives several causes of a loss, the first of overshoot, gap, cold and age is reported.
- A reading that's sent again can be a gap like any other, even if only its reply was lost.
- A number that's too large to round gets `ERR bad-arguments`, whatever its sign. So does a reading
  with a bad time, even if its probe is broken too.
- Several connections may name one batch, since a machine can reconnect before its old connection is
  known to be dead. `BATCH` doesn't cut off the others. Once one ends the batch, the others get
  `ERR no-batch` for a reading, and their `END` does nothing, even if the name has been used again.
- Of a batch's readings that got `ERR not-saved`, one waits to be saved with the next reading, unless
  the server restarts meanwhile. It's the first of these that there is:
  1. The hottest, if it's an overshoot.
  2. The first that's a gap because its clock had stopped. Sending it again wouldn't show that.
  3. In temper, the latest that's below the floor or past the working time, and isn't late.
  4. The hottest that's above the band, or else the coolest that's below it.

  For 1 and 4 the next reading is a candidate too, and if it's chosen, it's saved alone. A late one
  goes by the time that its own connection knew of. Once one is saved, with the next reading or by
  itself, the rest count only if the machine sends them again. After `OK new` there are none. The cold
  time of 3 runs from the last saved reading, which can be too much if a machine moves on without
  sending the others again.
- A connection is closed after 10 minutes of silence, or if a line takes over 30 seconds to arrive or
  is over 256 bytes.
- If a reply can't be sent, the requests that have arrived are still handled, but get no `OK`.
  The connection is then closed after a second of silence.
