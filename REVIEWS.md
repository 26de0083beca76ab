# Reviews

## 2027-01-06, at aab1e06
**No bug found.** All of this was tried on the built server, with real sockets and a real disk.

- 100,000 drawn readings, each with a `STATUS`, agreed with a new model written from README.md. They
  had two connections to a batch, the edges of aims, bands, gaps and rounding, bands of no width,
  holding times of 0, and 40 restarts that each changed the recipes.
- 40 machines at once ran 1,600 batches through dropped connections, resends, failed writes and four
  restarts, while another connection looked. No temper was wrong.
- Odd and extreme numbers, odd names, half a line, a long line behind a backlog, and faulty recipes.
- Batches saved by three earlier versions, and going back to those versions.
- A second server on the same data, data behind a link, and a journal that's cut, changed or missing.
- 100,000 batches: 7 s to start them, and under a second to restart and list them all.

### For the owner to decide
Each of these was seen, and could hurt a user. All but 4 are gaps that README.md or NOTES.md names.
They use the sample dark recipe. "In temper" means after 47.5 from 0 to 300, 27.5 from 310 to 430 and
31.5 from 440 to 500, with a reading every 10 seconds.

1. **A restart clears an overshoot that wasn't saved, even one that `STATUS` has shown.** In temper,
   `READ 510 40` gets `ERR not-saved`. The disk recovers, and `STATUS` says `lost-overshoot`. After a
   restart, even a clean one, it says `in-temper`, and so does the reply to `READ 520 31.5`. Only the
   machine's resend prevents it. Should a waiting overshoot be saved as soon as the disk works?
2. **A machine whose clock has stopped stays in temper.** In temper, `READ 500 15` got
   `OK heat rewarm in-temper late` 1,000 times, and `STATUS` still gave `celsius=31.5` and `cold=300`.
   The word `late` and an old T are the only signs. Should that lose the temper at some point?
3. **Rule 13 holds only if the batch was already saved as in temper.** The disk fails after the reading
   at 490. The machine moves on, and 31.5 from 500 to 14910 gets `ERR not-saved` each time. Once the
   disk works, `READ 500 31.5` gets `in-temper`, with `work=14400`, though 14910 is past the working
   time. `lost-age` comes only when 14910 is sent again. NOTES.md's list of unsaved readings allows
   this, but rules 10 and 13 make no exception. Should they?
4. **After a kill, a journal that's cut short clears a saved overshoot.** In temper, `READ 510 40` gets
   `lost-overshoot`, the server is killed, and data/state.1 is cut within that record. The server
   starts, logs that it dropped an incomplete line, and says `in-temper`. After a clean stop it refuses
   to start. This is the store's way, and matters if the folder is copied badly. Should README.md say
   to stop the server before copying it?
5. **A good batch can be lost to a machine that moves on while the disk is down.** In temper, 31.5,
   31.6, 31.9 and 32.1 from 510 to 540 each get `ERR not-saved`. The machine then starts sending them
   again in order, but `READ 510 31.5` gets `lost-gap`, since 540 is saved first. Should README.md warn
   that a machine must get its `OK` for one reading before it sends the next?
6. **One old copy loses a good batch.** In temper, `READ 490 47.5` gets `lost-overshoot late`. A copy
   from melting can't be told from a real overshoot. Is erring on that side still what you want?
7. **Anyone who can connect can end a batch.** `LIST` and `STATUS` give the name and the recipe, and
   `BATCH` and `END` then remove it, with its overshoot. Is a private network enough?
8. **NOTES.md's open question stands.** With a cooling aim of 27, 26.95 gets `heat`, where the ticket
   says `hold`. The program's answer looks the safer one.
