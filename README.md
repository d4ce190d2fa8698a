# Fragrance weighing step queue
A TCP server that delivers perfume formulas to dosing machines and hand-weighing stations, one pour
at a time. A station acknowledges each pour with the weight that really went in. After an overshoot
the server enlarges the batch and asks for top-ups, if the bottle has room. It keeps a record of
each batch's composition, on disk.

    stet build
    tmp/main --listen 127.0.0.1:7000 --data data

There's no sign-in or encryption, so listen only where every client is trusted.

## A session
Connect with a tool such as `nc 127.0.0.1 7000`. Here one connection is both the chemist and a
station. Type what follows each `>`.

    > MATERIAL rose
    OK
    > MATERIAL musk
    OK
    > MATERIAL dpg
    OK
    > DILUTION musk-10 musk 10 dpg
    OK
    > BLEND base rose 3 musk-10 1
    OK
    > STATION bench hand 1
    OK
    > STOCK rose 50000
    OK
    > STOCK musk-10 50000
    OK
    > QUEUE trial-1 5000 1 base 4000
    OK
    > NEXT
    POUR trial-1 1 musk-10 1000
    > DONE trial-1 1 1004
    OK ready 4000
    > NEXT
    POUR trial-1 2 rose 3000
    > DONE trial-1 2 3300
    OK ready 4400
    > NEXT
    POUR trial-1 3 musk-10 96
    > NEXT
    WEIGH trial-1 4
    > WEIGHED trial-1 4 4399
    OK passed 4400
    > RECORD trial-1
    OK 7
    batch trial-1 passed
    bottle ordered 4000 size 4400 contents 4399 limit 5000 tolerance 1
    ingredient musk-10 target 1100 allowed 11 poured 1099 within
    ingredient rose target 3300 allowed 33 poured 3300 within
    raw dpg 989.1 22.4847%
    raw musk 109.9 2.4983%
    raw rose 3300 75.0170%

No station had `base`, so it was made from its components. The rose overshot by a tenth, so the
batch grew by a tenth. The top-up was never confirmed, so the bottle had to be weighed.

## The protocol
A request is one line of words. A weight is a whole number of milligrams, and a percentage may have
four decimal places. A name is 1 to 64 of `a-z`, `0-9`, `-`, `_` and `.`. A listing is `OK n` and
then n lines.

| Anyone may send | To |
|-|-|
| `MATERIAL name` | Define a raw material |
| `BLEND name material parts …` | Define a blend, in whole parts by weight |
| `DILUTION name material percent solvent` | Define a dilution, by weight |
| `SHOW material` | List its components and their parts |
| `QUEUE batch limit tolerance material mg …` | Queue a formula, for a bottle that holds `limit` mg. The tolerance is a percentage, above 0 and up to 50 |
| `DILUTE batch limit tolerance solvent least material mg …` | Queue a formula in the same way, but with dilutions in `solvent` swapped in for what can't be poured, or is under `least` mg |
| `PREVIEW batch limit tolerance solvent least material mg …` | List the record that `DILUTE` would make, or get its refusal, without changing anything |
| `LIMIT batch mg` | Raise or lower an open batch's limit, even while a step is under way |
| `CANCEL batch` | Give a batch up |
| `BATCHES` | List the open batches and their statuses, oldest first |
| `RECORD batch` | List its composition so far, which is final once it has ended, and any refused reports |
| `HISTORY batch [after-step]` | List its steps and their reports, 1,000 at a time |
| `INVENTORY station` | List its stock |
| `STATION name machine\|hand precision` | Make this connection that station. The precision is its scale's smallest increment, in mg |

| A station may send | To |
|-|-|
| `STOCK material mg` | Say how much it has now |
| `NEXT [seconds]` | Get `POUR batch step material mg`, `WEIGH batch step` or `IDLE`, waiting up to 3,600 s for work |
| `DONE batch step mg` | Report what a `POUR` really added. The reply is `OK status size` |
| `WEIGHED batch step mg` | Answer a `WEIGH` with the weight of all the contents, less the bottle's tare. The reply is the same |

`DILUTE` keeps what the formula is made of, by taking each swap's added weight off its neat solvent.
With a 10% dilution in stock, `rose 5 dpg 3995` becomes `rose-10 50` and `dpg 3950`, and the record has
`swap rose rose-10` after its `bottle` line. The solvent has to be a raw material, and `least` may be
0. If the swaps that are needed take more solvent than there is, `ERR solvent mg` says how much more.

Later pours and enlargements go by a new `LIMIT`. It gets `ERR overflow` if it's below the batch's
size, or **if the bottle then couldn't take an unconfirmed pour and still be finished.** That can take
more than the size, when an ingredient is heavy within its tolerance or a check found extra weight.

A `WEIGH` either settles a pour that was never confirmed, or is a *check*. A bottle is checked before
a pour if it was recently weighed on a scale that's too coarse for that ingredient. What the check
finds beyond the recorded contents is the bottle's *offset*, which is put down to no ingredient. A report
goes by the coarser of two scales: its station's when the step was given, and when it's accepted.

When a `DONE` of 0 is accepted, and the batch's two steps before it were pours of the same material, by
the same station, each with a `DONE` of 0, that station's stock of that material becomes 0. Another
station can then have the pour, or the record says `stalled`. `STOCK` restores the count. **This catches
no other kind of jam,** such as a machine that reports 1 mg each time, or never reports at all.

Once a station has hung up, none of its `NEXT`s waits. A script that closes only its sending side still
gets its replies, and work that's ready at once. Nor does a `NEXT` wait with 64 KB of requests behind it.

An open batch is `ready`, `pouring` or `weighing`. It ends as `passed`, `no_room` (it can't be
corrected within the limit), `spilled` (it weighed less than what had gone in, or a check missed by
too much either way) or `canceled`. After its ingredients, a record may have `offset mg` unless that's
0, `unconfirmed material mg station`, and `stalled` if no station has the stock or the precision to go
on.

When a `DONE` or `WEIGHED` gets `ERR stale` or `ERR conflict`, the record gains `refused step mg`, even
if the batch has ended. A step has one such line at most, with its latest refused weight. They come in
order of step, just before the `raw` lines. **Such a batch can still pass.** The refused weight isn't
counted, though it may be the true one, so look for these lines before you trust a bottle.

Any other rejected request gets `ERR word …` and changes nothing. src/rejection.stet explains the words.
The server closes the connection after `ERR unknown`, `ERR long` (a line over 32 KB),
`ERR full connections` and `ERR down` (it couldn't save), and after an hour of silence. After
`ERR down` or no reply, reconnect, send `STATION` again if you're one, and repeat the request. A
repeated report counts once, and a repeated `QUEUE` or `DILUTE` gets `ERR exists`. NOTES.md has the
finer rules.

## How sure it is
**A scale that's precise enough for an ingredient is trusted, so small errors can add up over many
pours.** A lost pour is measured from all the weights since the latest check, and their errors are
counted as its ingredient. That can still pass a bad batch.

The proofs go by the weights and the stock that stations report, and take weights that were saved before
the program had checks as exact. A step that was saved without its station's precision goes by the one
at its report. They take the store's word for its tables and its disk, and that the saved history was
written by this code. They don't cover reading a request's words, or rule out a panic, which ends that
connection. Three more gaps apply to several of the rules below:
- That the server offers a station its work, or gets as far as accepting a request, is only tested.
- A station's precision is the one that's saved for it. That `STATION` saves it is only tested.
- Room to finish a batch is counted in single milligrams, whatever the scales and the stock. So a batch
  that has room can still stall, as when a lower `LIMIT` leaves less than one increment of a coarse scale.

A bottle's *recent weights* are those reported from its latest check on, or all of them if it has had
no check.

**Proved of the saved queue,** for every command (src/queue_rules.stet, src/batches.stet):
- A batch gives out no pour while an earlier one is unconfirmed. Only that pour's own report settles
  it, or once a weighing has been ordered, only the latest weighing.
- Every pour adds material, and takes neither the bottle past its limit nor the ingredient past its
  target. A batch stays open only while it can be finished without removing anything. Here and below,
  a positive offset counts toward the limit as contents do, and a negative one gives no room.
- However an open batch's limit changes, it has room for all of an unconfirmed pour, and to finish the
  batch after that.
- A batch is marked as passed only if every ingredient is within tolerance of its target, and the
  contents are within the limit. It's marked as soon as a weight makes that so.
- A pour is a multiple of its station's precision, and no more than that station's count of stock.
  The scale is precise enough for the ingredient, for a weighing as well as for a pour, both when
  the step is given and when its weight is counted. The weight goes by the coarser of the two.
- No pour is given, or is ever unconfirmed, while a recent weight came from a scale that's too coarse
  for its ingredient. A check is only begun if there's such a weight.
- A check changes no ingredient's weight, nor the size or any stock. It ends the batch as `spilled`
  exactly when it misses the recorded contents plus the offset by more than the scales explain: its
  own precision, plus that of each recent weight. Otherwise it sets the offset.
- The weighing of an unconfirmed pour has the offset subtracted, and never changes it. It's a spill
  exactly when it's light by more than a check may miss.
- A bottle starts empty, and apart from its limit, only a step's first report changes it. What went in
  is added to the unconfirmed pour's own ingredient, and taken off the stock of the station that poured
  it. The report changes no other ingredient's weight, and no other count. A third empty pour in a row
  takes that count to 0, as described above.
- When a batch is canceled or spilled with a pour unconfirmed, the amount that was asked for comes off
  the stock of the station that was to pour it, to no less than 0. Canceling again takes nothing off.
- A change that notes a refused report changes nothing else, and a step that has one always will.
- A batch's swaps never change once it's queued.
- In the history, a pour only follows a step whose weight was reported. A report never changes, and
  nor does a batch that has ended, though its record can gain refused reports. These three are also
  checked on every change, before it's saved.

**Proved of requests and replies** (src/commands.stet, src/dispatch.stet, src/planning.stet,
src/diluting.stet, src/rounding.stet, src/talk.stet):
- A `POUR` or `WEIGH` line is a new step for that connection's station, with the material and the
  amount that the batch decided on. It's sent only once it has been saved, and so is a write's `OK`.
- A station's report is accepted if the batch is waiting for it and the scale is still precise
  enough. It's saved with the weight that was given. Sent again, it's accepted and changes nothing.
- A report that's refused as stale or in conflict is saved as its step's refused weight, before the
  reply is sent. No other command, and no accepted report, changes one. Which refusal a report gets,
  and that the other refusals leave no line, is only tested.
- Apart from a report or a cancel in mid-pour, only a station's own `STOCK` changes its count. It
  isn't asked for what has been set aside for its unconfirmed pours. Finding all of those pours is
  only tested.
- A queued batch has its formula's limit and tolerance, and its ingredients add up to the formula's
  total. Breaking premixes down loses no weight. That it has the right ingredients, each with the
  right share, is only tested.
- `LIMIT` sets its batch's limit to the one that was given. It changes nothing else in that batch, and
  no other batch, history or stock. No other command changes a limit.
- A batch refuses a limit exactly when it has ended, or the limit is below its size or lacks the room
  described above. An open batch's limit can always be kept or raised.
- `ERR unpourable` only ever names a raw material, and never a premix that could be expanded.
- `QUEUE` records no swap. Given a raw solvent, `DILUTE` can plan every formula that `QUEUE` can, since
  it falls back on making no swaps.
- The rounding after swaps moves each share by less than a milligram. That the shares add up to the
  total beforehand is checked on every call, and working them out is only tested.

**Proved of one bottle** (src/bottles.stet, src/topping_up.stet):
- A batch only ends as `no_room` if it can't be finished at its size, or at any larger size up to its
  limit. A batch that could be finished as it is isn't enlarged.
- A bottle has a pour for any station that's precise enough for a short ingredient and has at least
  one increment of it, if that step would leave room for the others. A check may have to come first.
- An enlargement picks a size that fits in whole increments of each ingredient's scale, if any size up to
  the limit does. This only covers scales that are precise enough at the size that it picks.
- If a bottle fits like that, the pours that are worked out for it finish it, so long as the stations
  stay stocked and pour just what they're asked for, and its offset and limit don't change. This
  doesn't cover an ingredient that's stocked at two different scales, where a very tight bottle can
  still stall.

**Only tested:**
- Which premixes are expanded, that each ingredient is within a milligram of its exact share, and the
  record's `raw` lines. src/records.tests compares them with exact fractions, for drawn catalogs of
  up to six premixes, and src/diluting.tests draws shares that rounding can tip.
- Which swaps `DILUTE` makes, that they keep the weight of every raw material, and that `PREVIEW` shows
  the same. Shares and strengths are worked out to about 18 digits, and src/diluting.tests compares
  them with exact fractions, for drawn catalogs of seven premixes.
- Which batch a station gets and when, which of the sizes that fit an enlargement picks, and the text
  of every reply but `POUR` and `WEIGH`. src/dispatch.tests runs unreliable stations, with three
  scales, scarce stock and changing limits, against a model of the real bottles.
- That on scales that round, what's counted for a pour is only out by the errors of those that are
  precise enough for it, and no weighing ends a sound batch as `spilled`, even if a station changes
  scales in mid-step (src/batches.tests).
- That a station that has hung up isn't left waiting (src/main.tests, test/run.py).
- That steps, reports, refused reports and limits survive crashes and disk faults, and that racing
  stations get one step between them (src/main.tests). test/run.py runs the built server at its limits.
