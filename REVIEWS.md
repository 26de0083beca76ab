# Reviews

## 2027-01-06, at aab1e06
**No bug found.** All of this was tried on the built server, with real sockets and a real disk.

- 100,000 drawn readings, each with a `STATUS`, agreed with a new model written from README.md. They
  had two connections to a batch, the edges of aims, bands, gaps and rounding, bands of no width,
  holding times of 0, and 40 restarts that each changed the recipes.
- 40 machines at once ran 1,600 batches through dropped connections, resends, failed writes and four
  restarts, while another connection looked. No temper was wrong.
- Odd and extreme numbers, odd names, half a line, a long line behind a backlog, and faulty recipes.
- Batches saved by three earlier versions, and going back to those versions.
- A second server on the same data, data behind a link, and a journal that's cut, changed or missing.
- 100,000 batches: 7 s to start them, and under a second to restart and list them all.

### For the owner to decide
Each of these was seen, and could hurt a user. All but 4 are gaps that README.md or NOTES.md names.
They use the sample dark recipe. "In temper" means after 47.5 from 0 to 300, 27.5 from 310 to 430 and
31.5 from 440 to 500, with a reading every 10 seconds.

1. **A restart clears an overshoot that wasn't saved, even one that `STATUS` has shown.** In temper,
   `READ 510 40` gets `ERR not-saved`. The disk recovers, and `STATUS` says `lost-overshoot`. After a
   restart, even a clean one, it says `in-temper`, and so does the reply to `READ 520 31.5`. Only the
   machine's resend prevents it. Should a waiting overshoot be saved as soon as the disk works?
2. **A machine whose clock has stopped stays in temper.** In temper, `READ 500 15` got
   `OK heat rewarm in-temper late` 1,000 times, and `STATUS` still gave `celsius=31.5` and `cold=300`.
   The word `late` and an old T are the only signs. Should that lose the temper at some point?
3. **Rule 13 holds only if the batch was already saved as in temper.** The disk fails after the reading
   at 490. The machine moves on, and 31.5 from 500 to 14910 gets `ERR not-saved` each time. Once the
   disk works, `READ 500 31.5` gets `in-temper`, with `work=14400`, though 14910 is past the working
   time. `lost-age` comes only when 14910 is sent again. NOTES.md's list of unsaved readings allows
   this, but rules 10 and 13 make no exception. Should they?
4. **After a kill, a journal that's cut short clears a saved overshoot.** In temper, `READ 510 40` gets
   `lost-overshoot`, the server is killed, and data/state.1 is cut within that record. The server
   starts, logs that it dropped an incomplete line, and says `in-temper`. After a clean stop it refuses
   to start. This is the store's way, and matters if the folder is copied badly. Should README.md say
   to stop the server before copying it?
5. **A good batch can be lost to a machine that moves on while the disk is down.** In temper, 31.5,
   31.6, 31.9 and 32.1 from 510 to 540 each get `ERR not-saved`. The machine then starts sending them
   again in order, but `READ 510 31.5` gets `lost-gap`, since 540 is saved first. Should README.md warn
   that a machine must get its `OK` for one reading before it sends the next?
6. **One old copy loses a good batch.** In temper, `READ 490 47.5` gets `lost-overshoot late`. A copy
   from melting can't be told from a real overshoot. Is erring on that side still what you want?
7. **Anyone who can connect can end a batch.** `LIST` and `STATUS` give the name and the recipe, and
   `BATCH` and `END` then remove it, with its overshoot. Is a private network enough?
8. **NOTES.md's open question stands.** With a cooling aim of 27, 26.95 gets `heat`, where the ticket
   says `hold`. The program's answer looks the safer one.

## 2027-01-06, at 1c06693
**No bug found.** This looked where the review above didn't, again on the built server.

- Up to 48 machines sent 1.5 million readings through about 170 kills, slow and failing syncs, writes
  that found the disk full, and reconnections while a save was under way. Apart from `late`, each
  reading's `OK` and each batch's last `STATUS` matched a run with no faults.
- A failed sync whose rollback failed too. The overshoot counted once the disk came back.
- Backlogs of up to 5,000 readings that end in an overshoot, and then a close, a reset or a clean stop.
  An error in the middle of a backlog, and a server that's paused for 35 seconds.
- The data folder or its journal removed, moved, replaced or overwritten while in use.
- Every connection slot taken, little memory, and ten clients that flood it, half of them never
  reading. A machine waited 14 ms at most in the flood. 300,000 readings on one connection left the
  server at 6 MB, and its data under 5 MB.
- Names that look like HTTP, and recipe files with a byte order mark, nulls, exponents or repeated keys.
- Bowls that are fast or that lag, a broken probe, a long pause, and two machines with one name.

### For the owner to decide
Each of these was seen, and could hurt a user, but README.md and NOTES.md allow it. The recipe and
"in temper" are as above, and the numbers carry on from there.

9. **A broken probe gets `heat`, and can hide an overshoot.** Some probes report -127 when they're
   unplugged, and that counts as a measurement. In temper, -127 from 510 to 800 gets
   `OK heat rewarm in-temper` each time, and `READ 810 31.5` is still `in-temper`, after five minutes of
   blind heating. Before the batch is in temper there's no bound: once cooling ends at 430, -127 from
   440 to 4030 gets `heat` for an hour, and 31.5 from 4040 to 4100 then gives `in-temper`. Even -999 is
   accepted. Should an impossible temperature count as a missing reading?
10. **The sample aims can keep a bowl from ever tempering.** A simulated bowl starts at 20, reports every
    10 seconds, moves 0.3 °C for each `heat` or `cool` but 20 seconds late, and stays put on `hold`. With
    no aims it's in temper at 2110. With the sample's, it isn't in four hours. Nor is one with no lag
    that moves 0.9 °C, which takes 1010 with no aims. The replies are as the ticket asks. Should
    README.md warn of this, or a recipe be able to widen the 0.1 °C?
11. **Yesterday's melting counts for today's chocolate.** After 47.5 from 0 to 300, the machine is
    switched off with no `END`. The same `BATCH` then gets `OK resumed 300`, and `READ 86400 18` gets
    `OK heat cool not-yet`. 27.5 from 86410 to 86530 and 31.5 from 86540 to 86600 give `in-temper`, for
    chocolate that has set and wasn't melted again. Should a long gap while cooling go back to `melt`?
12. **A second machine with the same batch name takes on the first one's temper.** In temper, another
    machine sends the same `BATCH`, and its first reading, `READ 505 22`, gets
    `OK heat rewarm in-temper`. Its only sign is `OK resumed 500`. NOTES.md says that each batch needs its
    own name. Should README.md say so, and that a machine with a fresh bowl must insist on `OK new`?
13. **An overshoot that's badly written doesn't count.** In temper, `READ 510 40,5` gets
    `ERR bad-arguments`, and sending it again can't help. After reconnecting, `READ 520 31.5` gets
    `in-temper`. Should a `READ` that's refused, from rewarming on, lose the temper?
14. **Restoring a copy of the data clears a later overshoot.** In temper, the folder is copied, and
    `READ 510 40` gets `lost-overshoot`. On the copy, `READ 520 31.5` gets `in-temper`, if the machine
    doesn't send 510 again. A mistyped `--data` starts with no batches, with only a warning in the log,
    unless `DATA_THERE=1` is set. Should README.md cover backups and that setting?
15. **A server that's out of memory can drop an overshoot.** With `STET_MEMORY=16M` and about 80,000
    batches, `READ 510 40` in temper got a reset and no `ERR`, and `STATUS` still said `in-temper`. It
    counted when it was sent again. 32M was enough for 100,000 batches. Should README.md give a minimum?
