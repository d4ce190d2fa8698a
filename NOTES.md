# Notes

## Rules that must always hold
1. A pour that wasn't confirmed is never repeated until the bottle has been weighed again.
2. I'm never asked to take material out of a bottle.
3. I'm never asked to fill a bottle past its limit, counting any extra weight that its latest check
   found.
4. My batch passes only when every ingredient is within tolerance, in whole milligrams.
5. After an overshoot, my batch is enlarged and topped up if the bottle has room.
6. A station is only asked for what it has in stock and is precise enough to weigh.
7. A weight that the server has accepted is counted once, and is never lost, even in a crash.
8. Every pour of a batch that ends comes off its station's stock exactly once.
9. The error of a scale that's too coarse for an ingredient is never counted as that ingredient, even if
   I change scales before reporting. This covers two scales: my station's when the step was given, and
   when its report is accepted. One that it has only in between doesn't count.
10. Swaps never change what my formula is made of. Before rounding, it has just as much of every raw
    material, solvent included. After rounding, it has my total, and each ingredient is within a
    milligram of its share.
11. `DILUTE` accepts every formula that `QUEUE` would.
12. `QUEUE` never swaps.
13. Changing a limit never changes my batch's targets, what's been poured, or any station's stock.
14. A limit that got `OK` is never lost, even in a crash.
15. A refused report never changes a batch's weights or status, or any stock, and its line survives a
    crash.
16. A station that has closed its connection is never left waiting for work.

## Other rules
**Formulas**
- A material's definition never changes, and can only name materials that are already defined.
- A formula is expanded once, when it's queued. A blend or a dilution stays premixed if the stations
  that are precise enough for it have enough between them.
- A premix is judged by its whole share, including what it gains when other premixes are broken down.
  It's broken down if rounding leaves that share unpourable. Once that has happened to two of its
  shares, any other has to be pourable whichever way it's rounded.
- A premix that's poured whole is one ingredient, so the tolerance applies to it and not to its parts.
- A material that's reached in several ways is one ingredient. Fractions of a milligram are rounded
  once, by largest remainder, so the ingredients add up to the formula's total.
- A formula is refused if the stations can't supply one of its ingredients, however small it is.
  Queueing reserves no stock, so a batch can stall until there's a refill.

**Swaps**
- For `DILUTE`, a dilution is any premix that breaks down into its solvent and just one other raw
  material. Its strength is that material's share, and a neat material's is 100%.
- A swap replaces a raw material or a dilution, whole, with as much of a weaker dilution as holds the
  same weight of that material. The added weight comes off the neat solvent. Other premixes, and the
  solvent, are never swapped.
- The stations have to be able to supply the dilution. If it's already an ingredient, the two become
  one, and are judged by their sum. Equal strengths go by name.
- A formula is expanded as for `QUEUE`, and swaps are made on its exact shares, before the rounding.
- First, each raw material that the stations can't supply gets the strongest dilution that they can.
  If there's none, the reply is `ERR unpourable`. Otherwise, if these swaps take more solvent than
  there is, it's `ERR solvent`, with the shortfall rounded up.
- Then each ingredient that's under `least`, to the nearest milligram, has one turn: smallest first,
  and ties by name. If it's still under, it gets the strongest dilution that reaches `least`, or
  failing that the weakest. Such a swap has to leave no neat solvent, or at least `least` that the
  stations can supply. If none does, the ingredient stays.
- Solvent that comes to 0 mg isn't an ingredient. Any other that's left has to be pourable.
- After swaps, a spare milligram goes first to a share that can only be poured if it's rounded up, and
  last to one that can only be poured if it's rounded down. A material that's still left unpourable is
  swapped, expanded or passed over, and is judged again if its share changes. If that fails, a formula
  that `QUEUE` accepts gets no swaps at all.
- With no swap, a formula that `QUEUE` accepts gets the same ingredients from `DILUTE`.
- Strengths, or amounts of solvent, that agree to about 14 digits count as equal. A dilution that would
  come to over a tonne can't be supplied.
- `ERR exists` and `ERR full batches` come before a refusal of the solvent, and that comes before
  `ERR overflow` or a refusal of a material.
- A batch's swaps never change, whatever happens to the stock.

**Targets**
- A target is the ingredient's share of the batch's size, rounded down. It may be missed by the
  tolerance times the target, also rounded down, and a scale's step has to be no larger than that.
- The tolerance is measured against each ingredient's own target, at the batch's current size. So the
  ratio of two ingredients can be off by about twice the tolerance.
- The smallest ingredient that a station can pour goes first. A pour is rounded down to the scale's
  step, and is cut short by low stock. In a tight bottle it's also cut, as far as its tolerance
  allows, to leave room for the other short ingredients' whole targets. A top-up that only fits in
  finer steps waits for a finer station.
- An ingredient that's within tolerance isn't topped up.
- An overshoot becomes its ingredient's new target. If there's no room for the others' whole targets
  then, the batch grows just enough to bring it within tolerance. A batch never shrinks, and its size
  never passes the limit, even if its contents would fit.
- A reported weight is recorded even if it's more than the bottle or the stock was meant to hold.

**Limits**
- `LIMIT`'s refusals come in this order: `args`, `bad name`, `bad weight`, `missing`, `ended` (even for
  a canceled batch) and `overflow`.
- A limit gets `ERR overflow` if it's below the batch's size, or below what the bottle has to hold: its
  contents, a positive offset, all of an unconfirmed pour, and whatever would then bring each short
  ingredient just within tolerance. A pour counts until it's settled, even once a weighing is ordered.
- The stations' scales play no part in that, so a lower limit can stall a batch until it's raised again
  or a finer station comes.
- A higher limit doesn't enlarge the batch, even one that grew only just enough for lack of room.
- `LIMIT` isn't a step, and isn't in the history. A step that's under way keeps its station, its amount
  and its time, and its report is judged by the new limit.

**Stations**
- A bottle has one step under way at a time. A station gets a bottle that it already holds first, and
  otherwise the oldest batch that it can work on.
- Whichever scale asks first gets the pour. A coarse one doesn't stand back for a finer one, even in a
  bottle so tight that its whole steps can stall the batch.
- After a report, the bottle is kept for a minute for that station, if it has another pour for it,
  even one that needs a check first.
- A machine has 2 minutes for a step, and a hand station 15. After that any station that's precise
  enough for the unconfirmed ingredient may be told to weigh the bottle. Disconnecting doesn't shorten
  the time, and a station that sends `NEXT` without reporting is told to weigh at once.
- The server can't tell a station that has hung up from one that has closed only its sending side. So
  either one's `NEXT` still takes work that's ready at once, and otherwise gets `IDLE` without waiting.
- A `NEXT` with 64 KB of requests behind it may get `IDLE` at once, even from a live station. The server
  reads no further ahead than that, so it couldn't see a hang-up.
- A late report is accepted until a weighing is ordered, or the batch is canceled.
- A report gets `ERR coarse` while its station is registered with a scale that's too coarse for the
  unconfirmed ingredient. The step stays open.
- `ERR stale` and `ERR conflict` are only sent once their `refused` line has been saved. If it can't be,
  the reply is `ERR down`. Repeating the accepted weight doesn't remove the line.
- The weighing of an unconfirmed pour has the bottle's offset subtracted. If it's then lighter than the
  recorded contents by no more than a check may miss, nothing went in, and the offset stays. A lighter
  one ends the batch as `spilled`.
- Stock is counted down by reported weights, to no less than 0, even if the station sent `STOCK`
  between the pour and its report.
- A jam is found from the batch's history alone, so `STOCK` doesn't start its three pours afresh. If the
  batch's next step is the same empty pour, the count goes back to 0.
- When a batch is canceled or spilled with a pour unconfirmed, the amount that was asked for comes off
  the station that was to pour it, in the same way. A late `DONE` gets `ERR stale`, and `STOCK`
  corrects the count. Nothing comes off for a batch that ended before the program had this rule.
- While an open batch has an unconfirmed pour, its amount is set aside: `INVENTORY` still counts it,
  but the station isn't asked for it in another bottle.
- A station is never removed, and its stock counts for planning even while it's offline. To retire
  one, set its stock to 0. Its latest connection replaces any earlier one.
- There's no sign-in. Anyone who can reach the port can queue or cancel a batch, change its limit, or
  act as any station.

**Checks**
- A bottle's recent weights are its accepted `DONE` and `WEIGHED` reports from its latest check on,
  that check included, or all of them if it has had none. Weights that were saved before the program
  had checks are taken as exact.
- A report goes by the coarser of two scales: its station's when the step was given, and when the
  report is accepted. That's so both in calling for a check and in what a weighing may miss. A step
  that was given before the program had this rule goes by the second alone.
- If a station would get a pour, but a recent weight is too coarse for that ingredient, it gets a
  `WEIGH` first, which is a check. No pour is unconfirmed or set aside meanwhile.
- A check is timed, repeated, taken over, refused and listed like any weighing. Whoever takes it over
  has to be precise enough for the ingredient that it was ordered for, but needn't stock it.
- A check should find the recorded contents plus the offset, which starts at 0. It may miss, either
  way, by its own scale's step plus the step behind each recent weight. A larger miss ends the batch
  as `spilled`, with the offset unchanged.
- Otherwise the offset becomes the check's weight less the recorded contents. The ingredients'
  weights, the contents, the size and the stock stay as they were.
- A positive offset takes up room, as contents do, so a check can end a batch as `no_room`. It doesn't
  count toward the batch's size. A negative one gives no room.
- An offset counts against no ingredient's tolerance.

**Sizes**
- A weight is at most a tonne. There can be 10,000 materials, 1,000 stations and 1,000 open batches,
  and 250 items in a blend or a formula, before and after it's expanded.
- Ended batches and their histories are kept for good, and their names can't be used again. They're
  held in memory, and writes get `ERR down` if that fills.
