# Reviews

## 2027-01-08, at 39febf0
One bug, which holds a batch up but doesn't spoil it.

### Bug: a station that hung up long ago is given a pour
On a fresh server, send this on one connection, and close it while it's still waiting. A person at
`nc` does so by typing `NEXT 600` again when nothing happens, and then pressing Ctrl-C.

    MATERIAL rose
    STATION bench hand 1
    STOCK rose 5000
    NEXT 600
    NEXT 600

Later (I tried 2 s and 90 s), send this on another, with a second's pause before the `NEXT`:

    STATION other machine 1
    STOCK rose 5000
    QUEUE t 2000 1 rose 1000
    NEXT

- **The right answer** is `POUR t 1 rose 1000`, since the bench was gone before the batch existed. That's
  the answer if the bench sends only one `NEXT 600`, and src/main.tests says that a wait that was hung
  up on takes no pour.
- **The program** replied `IDLE`, in all four runs. `RECORD t` had `batch t pouring` and
  `unconfirmed rose 1000 bench`, for a pour that nobody saw. So the bottle is held for the bench's 15
  minutes (a `NEXT 130` also got `IDLE`), and then has to be weighed. `CANCEL t` took the bench's rose
  down to 4000, though it had poured none.

### Gaps for the owner to decide
README.md or NOTES.md names each of these, so none counts as a bug. I saw each one happen. Unless it
says otherwise, the station is `bench hand 1`, with 50000 of each material, and the batch is
`QUEUE t 4200 1 rose 1000 dpg 3000`.

1. **A late report that contradicts the record leaves no trace.** A machine got `POUR t 1 rose 1000`,
   and its 2 minutes ran out. The bench sent `WEIGHED t 2 0`. The machine's `DONE t 1 1000` then got
   `ERR stale`, the bench was asked for 1000 of rose, and the batch passed. If the machine was only
   slow, the bottle has twice the rose, and neither `RECORD` nor `HISTORY` shows its report.
2. **Small errors can pass a bad batch.** In a formula of 21 ingredients of 100 mg, at 1%, twenty were
   each 0.4 mg heavy and reported as 100. The last pour was lost, with nothing poured. The weighing of
   2008 got a top-up of 92, and the batch passed with that ingredient 8% short. Already accepted in an
   earlier ticket.
3. **An offset counts against no tolerance.** With `dpg 5000 rose 100` at 1%, a 50 mg machine reported
   5050 of dpg. A 1 mg check found 5074, with only dpg in the bottle. The batch passed, with the dpg
   1.5% over. Already accepted in an earlier ticket.
4. **A recount before a report takes the pour off twice.** After `POUR t 1 rose 1000`, the bench sent its
   true count, `STOCK rose 49000`, as a machine might when it restarts. After `NEXT` and
   `WEIGHED t 2 1000`, `INVENTORY` said 48000.
5. **`LIMIT` refuses more than its ticket says,** which is the open question in NOTES.md. After
   `DONE t 1 1010` and `POUR t 2 dpg 3000`, limits of 4000 and 4009 get `ERR overflow`, though the size
   is 4000. Accepting them would let the pour pass the limit, so I'd keep this.
6. **A lower limit can stall a batch, and still gets `OK`.** On a 10 mg scale, after
   `QUEUE t 3000 1 dpg 1000 rose 1005` and `DONE t 1 1010`, `LIMIT t 2005` left the rose stuck at 990.
   `BATCHES` said `t ready`, and only `RECORD` said `stalled`. `LIMIT t 2010` freed it.
7. **Queueing reserves no stock.** With 4000 of a blend on the shelf, two batches of 4000 were accepted.
   The second stalled, though the bench had plenty of the blend's components.
8. **A batch can end as `no_room` though its contents would fit.** With a limit of 4000,
   `DONE t 1 1011` ends it, where 3984 mg in all would be within tolerance of a size of 4004. Already
   accepted in an earlier ticket.
9. **There's no sign-in.** A new connection that sent `STATION bench hand 1` ended the bench's batch with
   a made-up `DONE`. Already accepted in an earlier ticket.

### What else I tried, on the built server
- 120,000 drawn `PREVIEW`s over 400 catalogs, against my own model in exact fractions. Seven differed,
  each with a share whose rounding tips a choice, where the `DILUTE` ticket allows either answer.
- 3,100 drawn batches on two scales, with short, heavy and lost pours, `LIMIT`s and kills. Every
  record and stock count matched the real bottles, and no `no_room` had a size that would save it.
- Odd numbers, names and spacing, a report cut off in mid-line, a line that's too long, repeated
  reports, another station's report, and a station that reconnects during its wait.
- `LIMIT` racing `NEXT` 300 times, before a kill, and during a machine's 2 minutes, which ran out on time.
- The first version's data, opened in mid-pour. A data folder that's linked, or used by a second server.
  Each data file cut short or removed: the server either had all its batches, or refused to start.
- 1,000 batches of 250 ingredients, with 1,000 stations. Requests took up to 10 ms, and a restart 0.2 s.
  When 999 stations with nothing to do all sent `NEXT` at once, another request waited 10 s.
