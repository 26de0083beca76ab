# Temper Curve Segment Server

A TCP server that guides chocolate tempering machines through melting, cooling and rewarming. A
machine names a batch and a recipe, and streams temperatures. Each one is answered with heat, cool
or hold, the running segment, and whether the batch is in temper. Batches are saved on disk, so
neither a reconnection nor a restart clears an overshoot that has been answered.

## Running it

    stet build
    tmp/main --listen 127.0.0.1:9000 --recipes recipes.json --data data

There's no sign-in, so listen only where your own machines can connect. To try it, from bash:

    exec 3<>/dev/tcp/127.0.0.1/9000
    printf 'BATCH monday-1 dark\nREAD 0 22.5\nREAD 10 46\nREAD 20 47.5\nEND\n' >&3
    head -n 5 <&3

That prints:

    OK new
    OK heat melt not-yet
    OK heat melt not-yet
    OK hold melt not-yet
    OK

## Recipes
The file is read at startup. recipes.json has samples for dark, milk and white chocolate.

    {
      "dark": {
        "melt": { "low": 45, "high": 50, "aim": 47.5, "hold_seconds": 300 },
        "cool": { "low": 27, "high": 28, "aim": 27.5, "hold_seconds": 120 },
        "rewarm": { "low": 31, "high": 32, "aim": 31.5, "hold_seconds": 60 },
        "limit": 33,
        "max_gap_seconds": 30,
        "working_seconds": 14400,
        "floor": 29,
        "cold_seconds": 300
      }
    }

Temperatures are in °C. A band includes its ends, and a reading overshoots only if it's above
`limit`. `max_gap_seconds` is 30 if you leave it out. The server won't start if a cooling band is
warmer than the rewarming one, or unless `rewarm.high <= limit < melt.low`.

`aim` is the temperature that a machine is steered toward, and any segment may leave it out. It changes
only the action: holding time still counts anywhere in the band. The server won't start if an aim is
below its segment's `low` or above its `high`. The samples aim at the middle of each band.

**Leave the aim out for a machine that swings right through a band,** as one that's fast or that
responds late can. With an aim it keeps being pushed from one side to the other, and may never stay
long enough to temper. With none, it's told to hold as soon as it's in the band.

`working_seconds`, `floor` and `cold_seconds` limit a batch's working life, and each may be left out.
`cold_seconds` is then 0. The server won't start if `working_seconds` isn't above 0, `floor` is above
`rewarm.low`, or `cold_seconds` is negative, or is above 0 with no `floor`.

## The protocol
Each request is one line, and gets one line back.

| Request | Reply |
|-|-|
| `BATCH name recipe` | `OK new`, or `OK resumed T` if the batch has readings, the latest at time T |
| `READ time celsius` | `OK action segment temper`, and then ` late` if the time isn't after the latest |
| `END` | `OK`. The batch is forgotten, and its name is free |
| `STATUS name` | `OK recipe segment temper at=T celsius=C hold=H work=W cold=K lost=L` |
| `LIST` | `OK` and the first 20 batch names in byte order, each after a space |
| `LIST name` | The same for the names after that one, which needn't be a batch's |

A name is 1 to 64 printable ASCII characters, with no spaces. A time is in seconds, from 0 up. It's
by the machine's clock, which mustn't restart during a batch, so Unix time is a good choice.

A `READ` may have as many decimals as fit in the line's 256 bytes. A time is rounded to three and a
temperature to four, once, to the nearest, with a half going away from zero. From then on the rounded
value is the reading, for every rule and for T. Numbers in the recipes file aren't rounded, and are
refused if they need more decimals than that.

- **action** is what the machine should do until its next reply. It goes by **segment**, even if the
  reading is late.
  - `heat`: warm the chocolate. The reading is below the band, or more than 0.1 °C below the aim.
  - `cool`: cool the chocolate. The reading is above the band, or more than 0.1 °C above the aim.
  - `hold`: neither heat nor cool. The reading is in the band, and within 0.1 °C of any aim.
- **segment** is `melt`, `cool` or `rewarm`: the one that's running after this reading. A batch
  that's in temper stays in `rewarm`.
- **temper** is `in-temper`, `not-yet`, `lost-overshoot`, `lost-gap`, `lost-cold` or `lost-age`. A
  loss sends the batch back to `melt`, and is reported until it's in temper or is lost again.

An error is `ERR` and a word, and **closes the connection**, so any requests that were sent behind it
are ignored. The words are `unknown-command`, `bad-arguments`, `bad-probe`, `too-long`,
`unknown-recipe`, `wrong-recipe` (the batch began with another), `no-batch`, `too-many-batches` (100,000
haven't been ended), `busy` and `not-saved` (the disk failed).

### A broken probe
A temperature that's below -30 °C once rounded gets `ERR bad-probe`, even if no batch is open. **The
machine must then neither heat nor cool, and mustn't send that reading again.** The reading counts for
nothing, so gaps are as if it had never been sent. No temperature is refused for being high.

### Working life
- **Age** counts from the time of the reading that put the batch in temper. A reading more than
  `working_seconds` after that loses the temper, as `lost-age`.
- **Cold time** builds up only in temper. Each reading below `floor` adds the time since the batch's
  latest, and a late one adds nothing. More than `cold_seconds` in all loses the temper, as
  `lost-cold`. Warming up gives none back.
- Both start from 0 when the batch is next in temper.

### Looking at batches
`STATUS` and `LIST` need no `BATCH` first, and change nothing. In the reply to `STATUS`:
- **T** and **C** are the batch's latest reading. A late one doesn't replace them.
- **H** is the holding time that the running segment still needs. It's 0 in temper.
- **W** and **K** are the working time and cold time that are left. They apply only in temper, W with
  `working_seconds` and K with a `floor`.
- **L** is the time of the reading that caused the loss now reported.
- A value that doesn't apply or isn't known is `-`.

**The answer is as of T,** so check that T is recent. A batch whose machine has gone quiet doesn't age.
A reading that's waiting to be saved counts as if it had been, and NOTES.md says which one that is.
An unknown name gets `ERR no-batch`.

A batch that was saved before recipes had a working life has no such limits, and its C and L are `-`
until they're known. One that was saved before there were aims has none. Those versions can't open what
this one saves, so copy the data folder first if you may want to go back.

### Missing and late readings
- Readings more than `max_gap_seconds` apart leave a **gap**.
  - While melting, a gap starts the holding time again.
  - While cooling, so does a jump forward of 600 seconds or less. Any other gap loses the batch, since
    the chocolate may have set.
  - From rewarming on, every gap loses the temper, since it could hide an overshoot.
- **A machine must send again each reading that got no `OK`,** unless it got `ERR bad-probe`. After
  reconnecting, send `BATCH` again, and then those readings and every other after T, in order. Gaps go
  by timestamps, so an outage then leaves none. A machine that doesn't do this could leave out an
  overshoot that the server never got to save.
- Wait for each reply before you send the next reading. Otherwise one that has to be sent again may
  be so far before T that it's a gap.
- A reading is **late** if its time isn't after the batch's latest, from any connection. Readings
  that are still waiting on an old connection count too, when their turn comes, so the second copy
  of a reading is late.
- A late reading is a gap only if its clock has jumped back or stopped.
  - It has jumped back if it's more than `max_gap_seconds` before the highest time that its own
    connection knows of. That's the T that its last `BATCH` was told, or any higher time that it has
    sent since. After `OK new`, a connection knows of no time until it sends one.
  - It has stopped if **one connection sends the same rounded time in more than 20 readings in a row**.
    The 21st and each one after it is a gap. Only another time, or a `BATCH`, starts that count again,
    so a machine that reconnects more often than every 21 readings isn't caught.
- A late reading can count against a batch, but never for it. It overshoots if it's over the limit,
  and restarts the holding time if it's outside the band. It's judged by the segment that's running
  when it arrives, so **a very old copy can still count against a good batch**. One at melting
  heat that arrives from rewarming on is an overshoot.
- If every reading is `late`, the machine's clock has jumped or stopped. Send `END`, and start the
  batch again.

### When the disk fails
A reading that gets `ERR not-saved` waits in memory for the batch's next one. **An overshoot doesn't
wait for that.** The server tries to save it every second, so it's saved within 5 seconds of the disk
working again, and tries once more at a clean stop. It's then a saved reading, so T counts it and a
copy of it is late.

**A restart can still forget an overshoot that got `ERR not-saved`** if the disk is failing when the
server stops, or if the server is killed or loses power before the disk has worked for 5 seconds. Only
the machine's sending it again covers that. The same goes for a hot reading that arrives before the end
of cooling has been saved, since it isn't yet an overshoot.

## What's proved
**A batch and the readings that are saved for it**
- Whatever readings a batch gets, it's in temper only after they have stayed in each of the three
  bands in turn, for the full holding time and without a gap, and none has been over the limit since
  cooling ended. Since melting ended, they have left no gap but a jump forward of 600 seconds or less.
  After a loss, only the readings that follow it count.
- From rewarming on, a reading over the limit always sends the batch back to melting as
  `lost-overshoot`, and any other after a gap does so as `lost-gap`. While cooling, a reading does so
  just if it's after a gap other than such a short jump. That word stays until the batch is in temper or
  is lost again.
- A segment ends as soon as a new reading completes its holding time, and a late one never ends it.
- A batch stays in temper until an overshoot, a gap, or too much cold time or age. If a reading gives
  several of those, the first is reported.
- For as long as a batch stays in temper, the readings since the one that put it there show no more
  age or cold time than its recipe allows, and the working time and cold time that `STATUS` works out
  are exactly what's left. Both start again only when it next comes into temper.
- A batch keeps the time and temperature of its latest reading that wasn't late, and the time of a
  loss for as long as that's reported.
- A late reading never puts a batch in temper or clears a loss. It's a gap just when it's more than
  the allowed gap before the highest time that its own connection knew of, or its clock has stopped.
  Any other that's in the band, and isn't before that time, changes nothing.
- The action, segment and temper that are worked out for a reply match the batch's new state. A reading
  is late just when its time isn't after the latest.
- The action is `heat` just when the reading is below that segment's band or more than 0.1 °C below its
  aim, and `cool` just when it's above the band or more than 0.1 °C above the aim. Whatever the aim,
  it's never `hold` outside the band, `heat` at its top or `cool` at its bottom.
- Whatever readings a batch gets, its segment, temper and times, and all that `STATUS` works out, are
  what they'd be with no aims. Nor do aims change which unsaved reading counts.

**Reconnecting, and the saved batches**
- A new batch starts from the beginning. It keeps its recipe and aims, and moves on only by readings,
  at most two in one save. A request that's added later has to be proved to keep to this.
- The store also checks each save as it runs. It refuses one that gives a batch a head start, changes
  its recipe, confuses it with an earlier batch of that name, turns a loss into `not-yet`, or puts it
  in temper straight from melting or without a new reading.
- Only `READ`, or saving an overshoot that one brought, moves a batch, and only `END` removes one. Each
  request acts on the batch that its connection opened last, and on no other, not even a later one of
  the same name. So neither `BATCH` nor a dropped connection clears a saved overshoot.
- Each reading carries the highest time that its connection knew of: what its last `BATCH` was told,
  or any higher time that it had sent since. Its clock counts as stopped just when the 20 readings
  before it, on that connection and since that `BATCH`, had the same time.
- Each line that's read from a connection is handled, and the server goes on reading until a request
  fails or no more can be read, even if it can't send the replies.
- Naming a saved batch again changes nothing about it, and gives its latest time. The check of a
  `BATCH` passes just when the recipe is the batch's own, or a new batch has a known recipe and a
  free place.

**Readings that couldn't be saved**

These are kept in memory, so **a restart forgets any that are still unsaved**. They're also forgotten
when their batch is ended, `BATCH` answers `OK new`, or an overshoot is saved in their place. Until
then:
- Only an overshoot is saved with no request. It goes to its own batch, never to a later one of that
  name, and isn't let go until it's on disk. That it's saved in time is only tested.
- If one is an overshoot, the batch's next reading is answered `lost-overshoot`, and `STATUS` doesn't
  call the batch in temper meanwhile.
- If a late one showed a stopped clock, from cooling on, the next reading is answered with a loss.
- If one is outside the band, the holding time starts again with the next reading.
- If the batch was already saved as in temper, the latest one that's below the floor or too old counts
  against its working life, for the next reading and for `STATUS`, unless it has since become late.

**Looking**
- `STATUS` calls a batch in temper only if it's saved as in temper.
- A `STATUS` or `LIST` that succeeds changes no saved batch and no unsaved reading. Its connection
  keeps the same batch, and knows of the same time.

**Where the proofs stop.** They take the store's word that it keeps what it has saved, and they're
about one request or one save at a time. They begin once a request has been parsed, and end before its
reply is put into words. "Only `END` removes one" covers the store's ways of removing batches, but not
code that would replace the whole table.

## What's only tested
- Reading the recipes and the requests, and the default gap. Recipes are checked as they're read.
- That a broken probe gets `ERR bad-probe`. No rule can be given its number, since a reading's type
  starts at -30 °C.
- That a new batch is given its recipe, and so its aims, just as the file has them.
- Rounding a reading's numbers, which is compared with exact division.
- The holding time in `STATUS`, which of its values are `-`, and the names that `LIST` gives.
- Reading batches that an earlier version saved.
- That a valid request gets as far as the store, and is answered.
- Wording and sending the replies, closing a connection after an error, the time limits, the longest
  line and `ERR busy`.
- That a connection keeps its batch, the time that it knows of and its count of readings at one time,
  from one request to the next.
- That what a machine sent before it hung up can still be read.
- Keeping an overshoot through restarts, crashes, power failures and a failing disk, and a working
  life and aims through a power failure.
- That a waiting overshoot is saved within 5 seconds of the disk working again, and at a clean stop.
- That the sample recipes bring a simulated bowl into temper, though it switches off on `hold`.
- That a simulated bowl that responds 20 seconds late comes into temper with no aims.
- Connections that act on one batch at the same time.

src/main.tests runs the whole server on a simulated network and disk, and compares it with the plain
version in src/model.tests. test/run.py runs the built server with 200 machines, 100,000 batches,
a disk that fails and a kill. `.ci/run` has the commands for all the proofs and tests.

## The code
In src/, recipe.stet has the recipes, progress.stet the tempering rules, and history.stet the proofs
about whole series of readings. state.stet has the saved batches and the store's rules.
unsaved.stet has the readings that haven't reached the disk, and overshoots.stet saves the overshoots
among them. status.stet works out what a batch has left, protocol.stet has the wording, rounding.stet
reads a machine's numbers, and talk.stet handles a connection. The claims in main.stet say what may
move or remove a batch.
