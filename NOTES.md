# Notes

## Rules that must always hold
1. A pour that wasn't confirmed is never repeated until the bottle has been weighed again.
2. I'm never asked to take material out of a bottle.
3. I'm never asked to fill a bottle past its limit, counting any extra weight that its latest check
   found.
4. My batch passes only when every ingredient is within tolerance, in whole milligrams.
5. After an overshoot, my batch is enlarged and topped up if the bottle has room.
6. A station is only asked for what it has in stock and is precise enough to weigh.
7. A weight that the server has accepted is counted once, and is never lost, even in a crash.
8. Every pour of a batch that ends comes off its station's stock exactly once. If the batch is canceled
   or spilled with a pour unconfirmed, that's the amount that was asked for.
9. The error of a scale that's too coarse for an ingredient is never counted as that ingredient, even if
   I change scales before reporting. This covers two scales: my station's when the step was given, and
   when its report is accepted. One that it has only in between doesn't count.
10. Swaps never change what my formula is made of. Before rounding, it has just as much of every raw
    material, solvent included. After rounding, it has my total, and each ingredient is within a
    milligram of its share.
11. `DILUTE` accepts every formula that `QUEUE` would.
12. `QUEUE` never swaps.
13. Changing a limit never changes my batch's targets, what's been poured, or any station's stock.
14. A limit that got `OK` is never lost, even in a crash.
15. A refused report never changes a batch's weights or status, or any stock, and its line survives a
    crash.
16. A station that has closed its connection is never left waiting for work.

## Other rules
**Formulas**
- A material's definition never changes, and can only name materials that are already defined.
- The stations can supply a weight if those that are precise enough have enough between them to reach
  its tolerance. Each count is first rounded down to a multiple of its station's precision.
- A formula is expanded once, when it's queued. A premix stays whole if the stations can supply its
  whole share, including what it gains when other premixes are broken down.
- A material that's reached in several ways is one ingredient. Fractions of a milligram are rounded
  once, by largest remainder.
- A formula is refused if the stations can't supply one of its ingredients, however small it is.
  Queueing reserves no stock, so a batch can stall until there's a refill.

**Swaps**
- For `DILUTE`, a dilution is any premix that breaks down into its solvent and just one other raw
  material. Its strength is that material's share, and a neat material's is 100%.
- A swap replaces a raw material or a dilution, whole, with as much of a weaker dilution as holds the
  same weight of that material. It's made on the expanded formula's exact shares, before the rounding.
  Other premixes, and the solvent, are never swapped.
- The stations have to be able to supply the dilution. If it's already an ingredient, the two become
  one, and are judged by their sum. Equal strengths go by name.
- First, each raw material that the stations can't supply gets the strongest dilution that they can.
  If there's none, the reply is `ERR unpourable`. That comes before `ERR solvent`, whose shortfall is
  rounded up.
- Then each ingredient that's under `least`, to the nearest milligram, has one turn: smallest first,
  and ties by name. If it's still under, it gets the strongest dilution that reaches `least`, or
  failing that the weakest. Such a swap has to leave no neat solvent, or at least `least` that the
  stations can supply. If none does, the ingredient stays.
- Solvent that comes to 0 mg isn't an ingredient. Any other that's left has to be pourable.
- Strengths, or amounts of solvent, that agree to about 14 digits count as equal.
- `ERR exists` and `ERR full batches` come first, then a refusal of the solvent, then `ERR overflow`,
  and then a refusal of a material.

**Rounding**
- After swaps, a spare milligram goes first to a share that can only be poured if it's rounded up, and
  last to one that can only be poured if it's rounded down.
- If rounding leaves a share unpourable, its material is broken down, swapped or passed over, and is
  judged again if its share changes.
- A share is judged to the nearest milligram at first. It has to be pourable whichever way it's rounded
  once two of that premix's shares have been spoiled like that. For a swap, that's so once its material
  has been spoiled, or any two tries at the formula's swaps have.
- If `DILUTE` makes no swap, or its swaps can't be poured, a formula that `QUEUE` accepts gets the same
  ingredients as from `QUEUE`.

**Targets**
- A target is rounded down. It may be missed by the tolerance times the target, also rounded down, and
  a scale is precise enough if its precision is no larger than that.
- The smallest ingredient that a station can pour goes first. A pour is rounded down to a multiple of the
  precision, and is cut short by low stock. In a tight bottle it's also cut, as far as its tolerance
  allows, to leave room for the other short ingredients' whole targets. A top-up that only fits in
  finer increments waits for a finer station.
- An ingredient that's within tolerance isn't topped up. A batch passes as soon as all of them are, if
  its contents are within the limit.
- An overshoot becomes its ingredient's new target. If there's no room for the others' whole targets
  then, the batch grows just enough to bring it within tolerance. Nothing else enlarges it, not even a
  higher limit. It never shrinks, and its size never passes the limit, even if its contents would fit.

**Limits**
- `LIMIT`'s refusals come in this order: `args`, `bad name`, `bad weight`, `missing`, `ended` (even for
  a canceled batch) and `overflow`.
- A limit has to hold the contents, a positive offset, all of an unconfirmed pour (even once a weighing is
  ordered), and whatever would then bring each short ingredient just within tolerance.
- `LIMIT` isn't in the history. A step that's under way keeps its station, its amount and its time.

**Steps**
- A bottle has one step under way at a time. A station gets a bottle that it already holds first, and
  otherwise the oldest batch that it can work on. A coarse scale doesn't stand back for a finer one.
- After a report, the bottle is kept for a minute for that station, if it has another pour for it,
  even one that needs a check first.
- A machine has 2 minutes for a step, and a hand station 15, even if it disconnects. After that, any
  station that's precise enough for the ingredient that's being poured or checked for may be told to weigh
  the bottle, and needn't stock it. One that sends `NEXT` without reporting is told to weigh at once.
- A station that has hung up can't be told from one that has closed only its sending side, so its `NEXT`
  still takes work that's ready at once.
- A station is never removed, and its stock counts for planning even while it's offline. To retire
  one, set its stock to 0. Its latest connection replaces any earlier one.

**Reports**
- A late report is accepted until a weighing is ordered or the batch is canceled, and then gets
  `ERR stale`. A weight is recorded even if it's more than the bottle or the stock was meant to hold.
- A report gets `ERR coarse` while its station's scale is too coarse for the step, which stays open.
- `ERR stale` and `ERR conflict` become `ERR down` if their `refused` line can't be saved. Repeating the
  accepted weight doesn't remove the line.

**Weighings and checks**
- A bottle's recent weights are its accepted reports from its latest check on, that check included, or
  all of them if it has had none. A report's precision is the coarser of rule 9's two scales.
- A check takes the place of the pour that its station would have got, so nothing is unconfirmed or set
  aside meanwhile. It's timed, repeated, refused and listed like any weighing.
- Any weighing should find the recorded contents plus the offset, which starts at 0. It may be light by
  its own precision plus that of each recent weight, and a check may be heavy by as much. A larger miss
  ends the batch as `spilled`, with the offset unchanged.
- Otherwise a check sets the offset to its weight less the recorded contents. The weighing of a lost
  pour leaves the offset, and counts any gain as poured, or nothing if it's light.
- A positive offset takes up room, so a check can end a batch as `no_room`, but it doesn't count toward
  the size. A negative one gives no room.

**Stock**
- A pour takes a count to no less than 0, and comes off it even if the station sent `STOCK` between the
  pour and its report.
- While an open batch has an unconfirmed pour, its amount is set aside. The station isn't asked for it in
  another bottle, but `INVENTORY` still counts it, and no batch is `stalled` for want of it.
- `STOCK` doesn't start a jam's three pours afresh. If the batch's next step is the same empty pour, the
  count goes back to 0.

**Sizes**
- A weight is at most a tonne, and so is a dilution that's swapped in. There can be 10,000 materials,
  1,000 stations and 1,000 open batches, and 250 items in a blend or a formula, before and after it's
  expanded.
- Ended batches and their histories are kept for good, and their names can't be used again. They're
  held in memory, and writes get `ERR down` if that fills.
