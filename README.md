# Fragrance weighing step queue
This TCP server guides the weighing of perfume formulas. A chemist queues a formula, and the server
hands it out to dosing machines and hand-weighing stations, one pour at a time. A station answers each
pour with the weight that really went in. After an overshoot, the server enlarges the batch and asks
for top-ups, if the bottle has room. It keeps a record of each batch's composition, on disk.

## Making a first batch
Build the server, and start it with a new folder for its data. It has no sign-in or encryption, so
anyone who can reach it can change any batch or act as any station.

    stet build
    tmp/main --listen 127.0.0.1:7000 --data data

In another terminal, connect with a tool such as `nc 127.0.0.1 7000`, and type what follows each `>`.
Here one connection is both the chemist and a station with a 1 mg scale. It makes 4000 mg of a blend,
to within 1%, in a bottle that holds 5000 mg.

    > MATERIAL rose
    OK
    > MATERIAL musk
    OK
    > MATERIAL dpg
    OK
    > DILUTION musk-10 musk 10 dpg
    OK
    > BLEND base rose 3 musk-10 1
    OK
    > STATION bench hand 1
    OK
    > STOCK rose 50000
    OK
    > STOCK musk-10 50000
    OK
    > QUEUE trial-1 5000 1 base 4000
    OK
    > NEXT
    POUR trial-1 1 musk-10 1000
    > DONE trial-1 1 1004
    OK ready 4000
    > NEXT
    POUR trial-1 2 rose 3000
    > DONE trial-1 2 3300
    OK ready 4400
    > NEXT
    POUR trial-1 3 musk-10 96
    > NEXT
    WEIGH trial-1 4
    > WEIGHED trial-1 4 4399
    OK passed 4400
    > RECORD trial-1
    OK 7
    batch trial-1 passed
    bottle ordered 4000 size 4400 contents 4399 limit 5000 tolerance 1
    ingredient musk-10 target 1100 allowed 11 poured 1099 within
    ingredient rose target 3300 allowed 33 poured 3300 within
    raw dpg 989.1 22.4847%
    raw musk 109.9 2.4983%
    raw rose 3300 75.0170%

No station had `base`, so it was made from its components. The rose overshot by a tenth, so the
batch grew by a tenth. The top-up was never confirmed, so the bottle had to be weighed.

## How sure it is
A rule that's *proved* holds for every input, and one that's *tested* has held for those that were
tried. SPEC.md makes three promises, and **all three are proved, for the weights that stations report.**

1. **An unconfirmed pour is never repeated until the bottle has been weighed again.** The batch gives
   out no pour at all until that pour's own report, or the latest weighing, has settled it.
2. **No plan takes material out or passes the bottle's limit.** Every pour adds material and fits, even
   if the limit changes. A batch only stays open while adding to it could finish it.
3. **A batch passes only when every ingredient is within tolerance,** in whole milligrams.

It's also proved that a station only hears of a pour, or gets `OK` for a weight, once that has been
saved. That it then survives a crash or a disk fault is only tested. The [last section](#what-else-is-proved-and-tested)
covers the other rules.

### What can still pass a bad batch
- **A wrong report is believed.** If another contradicts it or comes too late, that one isn't counted,
  though it may be the true one. Look for `refused` lines in the record before you trust a bottle.
- **Small errors can add up.** A scale that's precise enough for an ingredient is trusted. A lost pour is
  found by weighing the whole bottle, so the errors of many earlier pours can be counted as part of it.
- **A coarse scale's error counts against no tolerance.** If a finer scale finds it, the record shows it
  as an `offset`, and the batch goes on.
- **A scale that a station has only in the middle of a step doesn't count.** The server goes by the one
  that it had when it was given the pour or the weighing, and the one that it has when it reports. So if
  you change to a coarser scale, report before changing back.
- **A spill can go unnoticed.** Only a weighing finds one, and a finished bottle isn't weighed. Many
  reports, as from a jammed machine that keeps saying 1 mg, also widen what a weighing may miss.
- **The tolerance applies to each ingredient alone.** The ratio of two can be off by about twice as much.
  A premix that's poured whole is one ingredient, and is trusted to match its definition.
- **Batches from early versions have less to go on.** Weights from before the program had checks are
  taken as exact, and a step that was saved without its scale goes by the one at its report.

## The protocol
A request is one line of words. A weight is a whole number of milligrams, and a percentage may have
four decimal places. A name is 1 to 64 of `a-z`, `0-9`, `-`, `_` and `.`. A listing is `OK n` and
then n lines.

| Anyone may send | To |
|-|-|
| `MATERIAL name` | Define a raw material |
| `BLEND name material parts …` | Define a blend, in whole parts by weight |
| `DILUTION name material percent solvent` | Define a dilution, by weight |
| `SHOW material` | List its components and their parts |
| `QUEUE batch limit tolerance material mg …` | Queue a formula, for a bottle that holds `limit` mg. The tolerance is a percentage, above 0 and up to 50 |
| `DILUTE batch limit tolerance solvent least material mg …` | Queue a formula in the same way, but with dilutions in `solvent` swapped in for what can't be poured, or is under `least` mg |
| `PREVIEW batch limit tolerance solvent least material mg …` | List the record that `DILUTE` would make, or get its refusal, without changing anything |
| `LIMIT batch mg` | Raise or lower an open batch's limit, even while a step is under way |
| `CANCEL batch` | Give a batch up |
| `BATCHES` | List the open batches and their statuses, oldest first |
| `RECORD batch` | List its composition so far, which is final once it has ended, and any refused reports |
| `HISTORY batch [after-step]` | List its steps and their reports, 1,000 at a time |
| `INVENTORY station` | List its stock |
| `STATION name machine\|hand precision` | Make this connection that station. The precision is its scale's smallest increment, in mg |

| A station may send | To |
|-|-|
| `STOCK material mg` | Say how much it has now |
| `NEXT [seconds]` | Get `POUR batch step material mg`, `WEIGH batch step` or `IDLE`, waiting up to 3,600 s for work |
| `DONE batch step mg` | Report what a `POUR` really added. The reply is `OK status size` |
| `WEIGHED batch step mg` | Answer a `WEIGH` with the weight of all the contents, less the bottle's tare. The reply is the same |

### Batches
A batch's *size* is what it's now meant to weigh. That starts as the formula's total, and grows after an
overshoot. An ingredient's *target* is its share of the size. A *step* is one `POUR` or `WEIGH`.

An open batch is `ready`, `pouring` or `weighing`. It ends as `passed`, `no_room` (it can't be
corrected within the limit), `spilled` (its weight didn't match what had gone in) or `canceled`. An open
batch is *stalled* if no station has the stock or the precision to go on, which only its record shows.

### Lost pours and checks
A `WEIGH` either settles a pour that was never confirmed, or is a *check*. A bottle is checked before
a pour if it was recently weighed on a scale that's too coarse for that ingredient. What the check
finds beyond the recorded contents is the bottle's *offset*, which is put down to no ingredient.

### Records
A record has these lines, in this order. Those that don't apply are left out.

| Line | What it gives |
|-|-|
| `batch name status` | The batch's status |
| `bottle …` | The formula's total, the size, the contents, the limit and the tolerance |
| `swap material dilution` | A dilution that `DILUTE` put in a material's place |
| `ingredient material …` | Its target, how far it may miss, what was poured, and `short`, `within` or `over` |
| `offset mg` | The offset, unless that's 0 |
| `unconfirmed material mg station` | A pour that no weight has settled |
| `stalled` | That no station can go on with the batch |
| `refused step mg` | The step's latest weight that got `ERR stale` or `ERR conflict`, even after the batch ended. These are in order of step |
| `raw material mg percent` | What was poured, broken down into raw materials |

### If you typed a weight too low
An accepted weight can't be changed, but a weighing can find what it left out. Say that you poured
1000 mg of rose for `QUEUE t 4200 1 rose 1000 dpg 3000`, and typed 100. **Pour none of the top-up.** Send
`NEXT` again, and weigh the bottle.

    > DONE t 1 100
    OK ready 4000
    > DONE t 1 1000
    ERR conflict 100
    > NEXT
    POUR t 2 rose 900
    > NEXT
    WEIGH t 3
    > WEIGHED t 3 1000
    OK ready 4000

The record now has 1000 mg of rose, and keeps the line `refused 1 1000`. Only do this with a top-up of
the same material, since what a weighing finds is put down to the pour that it settles. A weight that
was typed too high can't be put right.

### Dilutions
`DILUTE` keeps what the formula is made of, by taking each swap's added weight off its neat solvent.
With a 10% dilution in stock, `rose 5 dpg 3995` becomes `rose-10 50` and `dpg 3950`, and the record has
`swap rose rose-10`. The solvent has to be a raw material, and `least` may be 0. If the swaps that are
needed take more solvent than there is, `ERR solvent mg` says how much more.

### Changing a limit
Later reports, pours and enlargements go by a new `LIMIT`. It gets `ERR overflow` if it's below the
batch's size, or if the bottle then couldn't take an unconfirmed pour and still be finished. That can take
more than the size, when an ingredient is heavy within its tolerance or a check found extra weight.

### Jams
If three steps of a batch in a row are one station's pours of one material, each with a `DONE` of 0, that
station's stock of it becomes 0. Another station can then have the pour, or the batch stalls. `STOCK`
restores the count. This catches no other kind of jam, such as a machine that reports 1 mg each time, or
never reports at all.

### Errors and connections
A rejected request gets `ERR word …`, and changes nothing but a record's `refused` lines.
src/rejection.stet explains the words. The server closes the connection after `ERR unknown` (which an
empty line gets too), `ERR long` (a line over 32 KB), `ERR full connections` and `ERR down` (it couldn't
save), and after an hour of silence.

After `ERR down` or no reply, reconnect, send `STATION` again if you're one, and repeat the request. A
repeated report counts once, and a repeated `QUEUE` or `DILUTE` gets `ERR exists`.

Once a station has hung up, none of its `NEXT`s waits. A script that closes only its sending side still
gets its replies, and work that's ready at once. A `NEXT` with 64 KB of requests behind it may also get
`IDLE` at once, since the server can't see a hang-up behind those.

## What else is proved and tested
`stet prove` checks the proofs, and with `--list-claims` lists just what they say. `stet test --scripts`
runs the tests, which need Python 3.

| Subject | Proved | Only tested |
|-|-|-|
| Formulas | A batch has its formula's total, limit and tolerance. A premix is never refused as unpourable. | Which premixes are broken down, and that each ingredient is within a milligram of its share. |
| Dilutions | `QUEUE` records no swap, and a batch's swaps never change. With a raw solvent, `DILUTE` can plan every formula that `QUEUE` can. | Which swaps are made, that they keep every raw material's weight, and that `PREVIEW` agrees. That the shares add up before rounding is checked on every call. |
| Steps | A pour is within its target and its station's count of stock. A step's scale is precise enough, both when it's given and when it's reported. | That a station is offered its work, which batch it gets and when, and that `STATION` saves its precision. |
| Reports | A weight is counted once, for the unconfirmed pour's own ingredient. An accepted report never changes, and nor does a batch that has ended. Noting a refused report changes nothing else. | Which refusal a report gets, and that only `ERR stale` and `ERR conflict` leave a line. |
| Checks | No pour is given while a recent weight is too coarse for it. A check changes no ingredient's weight. A weighing is a spill exactly when it's lighter than the scales explain, or for a check, heavier too. | That on scales that round, a coarse one's error is never counted as a finer ingredient, and no sound batch ends as `spilled`. |
| Overshoots | A batch only ends as `no_room` if no size from its own up to its limit would save it. If whole increments of each ingredient's scale could finish it, exact pours do, so long as the stock lasts and the offset and the limit stay. | Which of the sizes that fit is picked, and topping up an ingredient that's stocked at two different scales, where a very tight bottle can stall. |
| Limits | `LIMIT` changes only its batch's limit, and an open batch's can always be kept or raised. Room is counted in single milligrams, so a batch that has room can still stall. | That a limit survives a crash. |
| Stock | A settled pour comes off the station that poured it, and an abandoned one comes off in full. Three empty pours take the count to 0. Apart from reports and cancels, only a station's own `STOCK` changes it. | Finding all of a station's unconfirmed pours, so that it isn't asked for that stock again. |
| Connections | A `POUR` or `WEIGH` line is a new step for that connection's station. | Reading requests and getting as far as accepting them, the text of the other replies and of records, hang-ups, and stations that race. |

The proofs trust the store that holds the data, and that this program wrote it. They don't rule out a
panic, which ends that connection. The tests compare formulas and records with exact fractions, run
unreliable stations against a model of the real bottles, and run the built server at its limits.
