# Reviews

## 2027-01-08, at 39febf0
One bug, which holds a batch up but doesn't spoil it.

### Bug: a station that hung up long ago is given a pour
On a fresh server, send this on one connection, and close it while it's still waiting. A person at
`nc` does so by typing `NEXT 600` again when nothing happens, and then pressing Ctrl-C.

    MATERIAL rose
    STATION bench hand 1
    STOCK rose 5000
    NEXT 600
    NEXT 600

Later (I tried 2 s and 90 s), send this on another, with a second's pause before the `NEXT`:

    STATION other machine 1
    STOCK rose 5000
    QUEUE t 2000 1 rose 1000
    NEXT

- **The right answer** is `POUR t 1 rose 1000`, since the bench was gone before the batch existed. That's
  the answer if the bench sends only one `NEXT 600`, and src/main.tests says that a wait that was hung
  up on takes no pour.
- **The program** replied `IDLE`, in all four runs. `RECORD t` had `batch t pouring` and
  `unconfirmed rose 1000 bench`, for a pour that nobody saw. So the bottle is held for the bench's 15
  minutes (a `NEXT 130` also got `IDLE`), and then has to be weighed. `CANCEL t` took the bench's rose
  down to 4000, though it had poured none.

### Gaps for the owner to decide
README.md or NOTES.md names each of these, so none counts as a bug. I saw each one happen. Unless it
says otherwise, the station is `bench hand 1`, with 50000 of each material, and the batch is
`QUEUE t 4200 1 rose 1000 dpg 3000`.

1. **A late report that contradicts the record leaves no trace.** A machine got `POUR t 1 rose 1000`,
   and its 2 minutes ran out. The bench sent `WEIGHED t 2 0`. The machine's `DONE t 1 1000` then got
   `ERR stale`, the bench was asked for 1000 of rose, and the batch passed. If the machine was only
   slow, the bottle has twice the rose, and neither `RECORD` nor `HISTORY` shows its report.
2. **Small errors can pass a bad batch.** In a formula of 21 ingredients of 100 mg, at 1%, twenty were
   each 0.4 mg heavy and reported as 100. The last pour was lost, with nothing poured. The weighing of
   2008 got a top-up of 92, and the batch passed with that ingredient 8% short. Already accepted in an
   earlier ticket.
3. **An offset counts against no tolerance.** With `dpg 5000 rose 100` at 1%, a 50 mg machine reported
   5050 of dpg. A 1 mg check found 5074, with only dpg in the bottle. The batch passed, with the dpg
   1.5% over. Already accepted in an earlier ticket.
4. **A recount before a report takes the pour off twice.** After `POUR t 1 rose 1000`, the bench sent its
   true count, `STOCK rose 49000`, as a machine might when it restarts. After `NEXT` and
   `WEIGHED t 2 1000`, `INVENTORY` said 48000.
5. **`LIMIT` refuses more than its ticket says,** which is the open question in NOTES.md. After
   `DONE t 1 1010` and `POUR t 2 dpg 3000`, limits of 4000 and 4009 get `ERR overflow`, though the size
   is 4000. Accepting them would let the pour pass the limit, so I'd keep this.
6. **A lower limit can stall a batch, and still gets `OK`.** On a 10 mg scale, after
   `QUEUE t 3000 1 dpg 1000 rose 1005` and `DONE t 1 1010`, `LIMIT t 2005` left the rose stuck at 990.
   `BATCHES` said `t ready`, and only `RECORD` said `stalled`. `LIMIT t 2010` freed it.
7. **Queueing reserves no stock.** With 4000 of a blend on the shelf, two batches of 4000 were accepted.
   The second stalled, though the bench had plenty of the blend's components.
8. **A batch can end as `no_room` though its contents would fit.** With a limit of 4000,
   `DONE t 1 1011` ends it, where 3984 mg in all would be within tolerance of a size of 4004. Already
   accepted in an earlier ticket.
9. **There's no sign-in.** A new connection that sent `STATION bench hand 1` ended the bench's batch with
   a made-up `DONE`. Already accepted in an earlier ticket.

### What else I tried, on the built server
- 120,000 drawn `PREVIEW`s over 400 catalogs, against my own model in exact fractions. Seven differed,
  each with a share whose rounding tips a choice, where the `DILUTE` ticket allows either answer.
- 3,100 drawn batches on two scales, with short, heavy and lost pours, `LIMIT`s and kills. Every
  record and stock count matched the real bottles, and no `no_room` had a size that would save it.
- Odd numbers, names and spacing, a report cut off in mid-line, a line that's too long, repeated
  reports, another station's report, and a station that reconnects during its wait.
- `LIMIT` racing `NEXT` 300 times, before a kill, and during a machine's 2 minutes, which ran out on time.
- The first version's data, opened in mid-pour. A data folder that's linked, or used by a second server.
  Each data file cut short or removed: the server either had all its batches, or refused to start.
- 1,000 batches of 250 ingredients, with 1,000 stations. Requests took up to 10 ms, and a restart 0.2 s.
  When 999 stations with nothing to do all sent `NEXT` at once, another request waited 10 s.

## 2027-01-08, a second review, at c2d6163
One more bug, which is rare and spoils no batch. The code hasn't changed, so the bug above still stands.

### Bug: a premix that's in stock is broken down, and a formula that could be poured is refused
On a fresh server, define the raw materials rose, dpg, iris, cedar and musk, and then:

    DILUTION rose-10 rose 10 dpg
    DILUTION rose-1 rose-10 10 dpg
    BLEND accord rose-10 996 rose-1 996 iris 2007 cedar 2007 musk 2007 dpg 1987
    STATION bench hand 1

Stock 50000 of everything but the accord, and send `QUEUE t 2000 1 accord 1000`.

- **The right answer** is `OK`, with rose-10 109, dpg 288, and 201 each of cedar, iris and musk. The
  rose-1's share rounds to 99 mg, too little for this scale at 1%, so it's made from its components. That
  brings the rose-10 to 109.56 mg, which the bench has and can weigh. NOTES.md says that a dilution
  "stays premixed if the stations that are precise enough for it have enough between them". The program
  gives just this batch after `STOCK rose-1 0`, so it's having more on the shelf that gets it refused.
- **The program** replied `ERR unpourable rose 11`. It accepted `accord 999`.
- It can also happen with no warning. `QUEUE u 2000 1 accord 1000 rose 500` got `OK`, with 511 of neat
  rose and no rose-10. `DILUTE t 2000 1 dpg 0 accord 1000` got the right ingredients, but its record has
  `swap rose rose-10`, for a formula that needs no swap.

I built this case by hand. None of the 16,900 drawn formulas that were accepted had such a premix.

### More gaps for the owner to decide
Each follows a rule in README.md or NOTES.md, so none counts as a bug. I saw each one happen, with the
same station and batch as in the list above.

10. **A jammed machine keeps its bottle, and can hide a spill.** After the rose, a machine answered every
    `POUR … dpg 3000` with a `DONE` of 0. It got the same pour 2,500 times, while a stocked bench got
    `IDLE`, and the record didn't say `stalled`. Each report also adds a step to what a weighing may
    miss. So `WEIGHED t 2503 0`, for a bottle that should have had 1000 of rose, got `OK ready`, and the
    batch went on to pass. Without those reports, that weighing gets `OK spilled`.
11. **An enlargement ignores the stock, so a higher limit can stall a batch.** With just 3000 of dpg,
    `DONE t 1 1011` made the size 4044, and the batch stalled once all the dpg was in. With a limit of
    4020, the same two pours passed at a size of 4004. A batch never shrinks, so `LIMIT` can't undo it.
12. **Changing scales before a report skips the check.** After `QUEUE t 15000 1 dpg 10000 rose 100`, the
    bench got the dpg as `STATION bench hand 50`, went back to `hand 1`, and then sent `DONE t 1 10000`.
    The rose's pour came with no check, and was lost with nothing poured. `WEIGHED t 3 10020` got a
    top-up of 80, and the batch passed with its rose 20% short. An earlier ticket says to go by the step
    when a weight is accepted, but here that undoes rule 9, for any bench that has two scales.
13. **A mistyped weight can't be corrected, and trying leaves no trace.** After `DONE t 1 100` for a
    pour of 1000, `DONE t 1 1000` got `ERR conflict 100`. The bench was asked for 900 more, and the batch
    passed, with 4900 in a bottle of 4200. There's a way out that README.md doesn't give: pour none of
    the 900, send `NEXT` again, and weigh the bottle.
14. **An empty line closes the connection,** with `ERR unknown`. A person at `nc` only has to press Enter
    twice, and a pasted script stops at its first blank line.

### What else I tried, on the built server
- 20,000 drawn `QUEUE`s over catalogs of 25 nested premixes, with the accepted ones poured to the end.
  Their targets and `raw` lines matched exact fractions. I didn't judge 192 refusals that had a share
  within a milligram of what the scale can weigh.
- 60,000 `DILUTE`s with extreme parts, weights, tolerances and scales, and wild reports for the 1,670
  that were accepted. None panicked, and each matched its `PREVIEW`.
- 76 stops by SIGKILL, SIGTERM or SIGINT, while eight stations made 20,000 pours and retried as README.md
  says. Every record and stock count matched the real bottles.
- Data from each of the four earlier versions, with 60 batches at different stages. Every listing was
  the same afterwards, and each open batch went on to pass, with the right stock.
- Writes that fail and then work again, full memory, and too few file descriptors. Each got its
  documented refusal, and nothing was lost.
- The real timers: the minute between pours, a hand station's 15 minutes across a kill, a report after
  them, `NEXT 3600`, and an hour of silence.
- `HISTORY` in pages over 2,504 steps, and for names that start alike. CRLF, thousands of requests sent
  at once, a client that never reads, and an HTTP request with a command in its body.
- 9,750 nested blends of 250 components each: `QUEUE` and `DILUTE` took under a second.
- The wait that the last review saw also comes with stations that are only waiting. With 990 batches of
  250 ingredients open, and 999 stations in `NEXT 90`, one batch that any of them could pour held the
  next write up for 8 s.
