# Temper Curve Segment Server

Chocolate sets glossy and firm only if it's tempered: melted, cooled, and then gently rewarmed. This
TCP server guides tempering machines through those three segments. A machine names a batch and a
recipe, and sends its temperatures. The server answers each with heat, cool or hold, the segment that's
running, and whether the batch is in temper.

From rewarming on, a batch that goes over its recipe's limit has *overshot*. It's out of temper until
all three segments have been run again. Batches are saved on disk, so neither a reconnection nor a
restart clears an overshoot that has been answered with `OK`.

## Running it
Build the server and start it:

    stet build
    tmp/main --listen 127.0.0.1:9000 --recipes recipes.json --data data

Then play a machine, from bash in another terminal. This one takes dark chocolate into temper, with a
reading every 10 seconds, and then overheats it.

    exec 3<>/dev/tcp/127.0.0.1/9000
    ask() { echo "$*" >&3; read -r reply <&3; echo "$reply"; }
    ask BATCH monday-1 dark
    for t in $(seq 0 10 300); do ask READ $t 47.5; done | uniq
    for t in $(seq 310 10 430); do ask READ $t 27.5; done | uniq
    for t in $(seq 440 10 500); do ask READ $t 31.5; done | uniq
    ask READ 510 34
    ask READ 520 31.5
    ask STATUS monday-1
    ask END

It prints these replies. Coming back to 31.5 °C doesn't bring the temper back.

    OK new
    OK hold melt not-yet
    OK cool cool not-yet
    OK hold cool not-yet
    OK heat rewarm not-yet
    OK hold rewarm not-yet
    OK hold rewarm in-temper
    OK heat melt lost-overshoot
    OK heat melt lost-overshoot
    OK dark melt lost-overshoot at=520 celsius=31.5 hold=300 work=- cold=- lost=510
    OK

## Limits
- There's no sign-in, so listen only where your own machines can connect.
- Each batch needs its own name. A second machine that uses the same name takes on the first one's
  temper, so a machine with a fresh bowl should insist on `OK new`.
- A machine should wait for each `OK`, and not just each reply, before its next reading. Otherwise a
  reading that has to be sent again can leave a gap, and lose a good batch.
- A reading that gets `ERR bad-arguments` is a missing one, even if it was meant to report an
  overshoot. Sending it again can't help.
- Stop the server before copying its data. A restored copy forgets later overshoots. With
  `DATA_THERE=1` in its environment, the server refuses to start on a folder that has no data.
- If `STET_MEMORY` is set, 100,000 batches need `32M`. With `16M`, a connection was reset before its
  overshoot counted.

## Recipes
The file is read at startup. recipes.json has samples for dark, milk and white chocolate.

    {
      "dark": {
        "melt": { "low": 45, "high": 50, "aim": 47.5, "hold_seconds": 300 },
        "cool": { "low": 27, "high": 28, "aim": 27.5, "hold_seconds": 120 },
        "rewarm": { "low": 31, "high": 32, "aim": 31.5, "hold_seconds": 60 },
        "limit": 33,
        "max_gap_seconds": 30,
        "working_seconds": 14400,
        "floor": 29,
        "cold_seconds": 300
      }
    }

Temperatures are in °C. A band includes its ends, and a reading overshoots only if it's above
`limit`. `max_gap_seconds` is 30 if you leave it out. The server won't start if a cooling band is
warmer than the rewarming one, or unless `rewarm.high <= limit < melt.low`.

`aim` is the temperature that a machine is steered toward, and any segment may leave it out. It changes
only the action: holding time still counts anywhere in the band. The server won't start if an aim is
below its segment's `low` or above its `high`. The samples aim at the middle of each band.

**Leave the aim out for a machine that swings right through a band,** as one that's fast or that
responds late can. With an aim it keeps being pushed from one side to the other, and may never stay
long enough to temper. With none, it's told to hold as soon as it's in the band.

`working_seconds`, `floor` and `cold_seconds` limit a batch's working life, and each may be left out.
`cold_seconds` is then 0. The server won't start if `working_seconds` isn't above 0, `floor` is above
`rewarm.low`, or `cold_seconds` is negative, or is above 0 with no `floor`.

## The protocol
Each request is one line, and gets one line back.

| Request | Reply |
|-|-|
| `BATCH name recipe` | `OK new`, or `OK resumed T` if the batch has readings, the latest at time T |
| `READ time celsius` | `OK action segment temper`, and then ` late` if the time isn't after the latest |
| `END` | `OK`. The batch is forgotten, and its name is free |
| `STATUS name` | `OK recipe segment temper at=T celsius=C hold=H work=W cold=K lost=L` |
| `LIST` | `OK` and the first 20 batch names in byte order, each after a space |
| `LIST name` | The same for the names after that one, which needn't be a batch's |

A name is 1 to 64 printable ASCII characters, with no spaces. A time is in seconds, from 0 up. It's
by the machine's clock, which mustn't restart during a batch, so Unix time is a good choice.

A `READ` may have as many decimals as fit in the line's 256 bytes. A time is rounded to three and a
temperature to four, once, to the nearest, with a half going away from zero. From then on the rounded
value is the reading, for every rule and for T. Numbers in the recipes file aren't rounded, and are
refused if they need more decimals than that.

- **action** is what the machine should do until its next reply. It goes by **segment**, even if the
  reading is late.
  - `heat`: warm the chocolate. The reading is below the band, or more than 0.1 °C below the aim.
  - `cool`: cool the chocolate. The reading is above the band, or more than 0.1 °C above the aim.
  - `hold`: neither heat nor cool. The reading is in the band, and within 0.1 °C of any aim.
- **segment** is `melt`, `cool` or `rewarm`: the one that's running after this reading. A batch
  that's in temper stays in `rewarm`.
- **temper** is `in-temper`, `not-yet`, `lost-overshoot`, `lost-gap`, `lost-cold` or `lost-age`. A
  loss sends the batch back to `melt`, and is reported until it's in temper or is lost again.

An error is `ERR` and a word, and **closes the connection**, so any requests that were sent behind it
are ignored. The words are `unknown-command`, `bad-arguments`, `bad-probe`, `too-long`,
`unknown-recipe`, `wrong-recipe` (the batch began with another), `no-batch`, `too-many-batches` (100,000
haven't been ended), `busy` and `not-saved` (the disk failed).

### A broken probe
A temperature that's below -30 °C once rounded gets `ERR bad-probe`, even if no batch is open. **The
machine must then neither heat nor cool, and mustn't send that reading again.** The reading counts for
nothing, so gaps are as if it had never been sent. No temperature is refused for being high.

### Working life
- **Age** counts from the time of the reading that put the batch in temper. A reading more than
  `working_seconds` after that loses the temper, as `lost-age`.
- **Cold time** builds up only in temper. Each reading below `floor` adds the time since the batch's
  latest, and a late one adds nothing. More than `cold_seconds` in all loses the temper, as
  `lost-cold`. Warming up gives none back.
- Both start from 0 when the batch is next in temper.

### Looking at batches
`STATUS` and `LIST` need no `BATCH` first, and change nothing. In the reply to `STATUS`:
- **T** and **C** are the batch's latest reading. A late one doesn't replace them.
- **H** is the holding time that the running segment still needs. It's 0 in temper.
- **W** and **K** are the working time and cold time that are left. They apply only in temper, W with
  `working_seconds` and K with a `floor`.
- **L** is the time of the reading that caused the loss now reported.
- A value that doesn't apply or isn't known is `-`.

**The answer is as of T,** so check that T is recent. A batch whose machine has gone quiet doesn't age.
A reading that's waiting to be saved counts as if it had been, and NOTES.md says which one that is.
An unknown name gets `ERR no-batch`.

A batch that was saved before recipes had a working life has no such limits, and its C and L are `-`
until they're known. One that was saved before there were aims has none. Those versions can't open what
this one saves, so copy the data folder first if you may want to go back.

### Missing and late readings
- Readings more than `max_gap_seconds` apart leave a **gap**.
  - While melting, a gap starts the holding time again.
  - While cooling, so does a jump forward of 600 seconds or less. Any other gap loses the batch, since
    the chocolate may have set.
  - From rewarming on, every gap loses the temper, since it could hide an overshoot.
- **A machine must send again each reading that got no `OK`,** unless it got `ERR bad-probe` or
  `ERR bad-arguments`. After reconnecting, send `BATCH` again, and then those readings and every other
  after T, in order. Gaps go by timestamps, so an outage then leaves none. A machine that doesn't do
  this could leave out an overshoot that the server never got to save.
- A reading is **late** if its time isn't after the batch's latest, from any connection. Readings
  that are still waiting on an old connection count too, when their turn comes, so the second copy
  of a reading is late.
- A late reading is a gap only if its clock has jumped back or stopped.
  - It has jumped back if it's more than `max_gap_seconds` before the highest time that its own
    connection knows of. That's the T that its last `BATCH` was told, or any higher time that it has
    sent since. After `OK new`, a connection knows of no time until it sends one.
  - It has stopped if **one connection sends the same rounded time in more than 20 readings in a row**.
    The 21st and each one after it is a gap. Only another time, or a `BATCH`, starts that count again,
    so a machine that reconnects more often than every 21 readings isn't caught.
- A late reading can count against a batch, but never for it. It overshoots if it's over the limit,
  and restarts the holding time if it's outside the band. It's judged by the segment that's running
  when it arrives, so **a very old copy can still count against a good batch**. One at melting
  heat that arrives from rewarming on is an overshoot.
- If every reading is `late`, the machine's clock has jumped or stopped. Send `END`, and start the
  batch again.

### When the disk fails
A reading that gets `ERR not-saved` waits in memory for the batch's next one. **An overshoot doesn't
wait for that.** The server tries to save it every second, so it's saved within 5 seconds of the disk
working again, and tries once more at a clean stop. It's then a saved reading, so T counts it and a
copy of it is late.

**A restart can still forget an overshoot that got `ERR not-saved`** if the disk is failing when the
server stops, or if the server is killed or loses power before the disk has worked for 5 seconds. Only
the machine's sending it again covers that. The same goes for a hot reading that arrives before the end
of cooling has been saved, since it isn't yet an overshoot.

## What's proved
These hold for every recipe, and for any series of saved readings:
- A batch is in temper only after it has stayed in each of the three bands in turn, for the full
  holding time and without a gap. A segment ends as soon as that time is complete.
- An overshoot always sends a batch back to melting, however late it's reported. So do too much age
  or cold time, and the gaps that are said above to lose a batch. Nothing else does. All three
  segments then have to be run again, and a loss is reported until they have been.
- A late reading never ends a segment, puts a batch in temper or clears a loss.
- A machine is told to heat, cool or hold just as described above. An aim changes nothing else.
- A new batch starts from the beginning, keeps its recipe, and moves on only by its own readings.
  Reconnecting doesn't change it, and nor does a `STATUS` or `LIST`.
- The working time and cold time in `STATUS` are exactly what's left.

A reading that the disk couldn't save waits in memory, where a restart forgets it. While it waits:
- An overshoot still loses the batch at its next reading, and `STATUS` doesn't call it in temper.
- A stopped clock, from cooling on, still loses the batch at its next reading.
- A reading outside the band still starts the holding time again.
- If the batch was already saved as in temper, the latest reading that's cold or too old still counts
  against its working life, unless it has since become late.

The proofs take it on trust that what's saved stays saved. They cover one request at a time, from when
it has been understood until its reply is put into words.

## What's only tested
- Recipes and requests are read correctly, a new batch gets its recipe as the file has it, numbers are
  rounded, and a broken probe is refused.
- Each request is answered in the right words, including the holding time in `STATUS` and the names in
  `LIST`.
- A connection remembers its batch and its times from one request to the next, and is closed when it
  should be. What a machine sent before it hung up still counts.
- Several connections can act on one batch at the same time.
- Batches and their overshoots outlast restarts, crashes, power failures and a failing disk, and those
  from earlier versions still open.
- A waiting overshoot is saved within 5 seconds of the disk working again, and at a clean stop.
- Simulated bowls come into temper with the sample recipes, and one that responds late does so with no
  aims.
- The built server copes with 200 machines and 100,000 batches.

`.ci/run` has the commands for all the proofs and tests.

## The code
| In src/ | What it has |
|-|-|
| recipe.stet | Recipes, and what makes one valid |
| progress.stet | The tempering rules: segments, gaps, overshoots and working life |
| history.stet | The proofs about whole series of readings |
| steering.stet | Heat, cool or hold, and the proofs that aims change nothing else |
| status.stet | The times that a batch has left |
| state.stet | The saved batches. Its parts, state_*.stet, have the store's rules, recording and looking |
| unsaved.stet | The readings that haven't reached the disk, and which of them counts |
| overshoots.stet | Saving the overshoots among those |
| protocol.stet, rounding.stet | The wording of requests and replies, and reading their numbers |
| talk.stet | One machine's connection |
| main.stet | Starting up, and the claims about what may move or remove a batch |

src/main.tests and src/scenes/ run the whole server on a simulated network and disk, with a file for
each subject. One of them compares it with the plain version in src/model.tests. test/run.py runs the
built server.
