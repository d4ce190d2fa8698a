# Notes

## Open questions about the spec
- **What is the tolerance measured against?** Here, each ingredient's own target at the batch's
  current size, in whole milligrams. So the ratio of two ingredients can be off by about twice the
  tolerance, if one is high and the other low.
- **Is a premixed blend one ingredient, or several?** It's one if a station can pour it premixed, and
  otherwise it's expanded. The tolerance applies to what's poured.
- **Can earlier weights be trusted at a reweighing?** They're taken as exact, so the whole difference
  is put down to the unconfirmed pour, including any error of a coarser scale before it.
- **Who may connect?** The spec names no accounts, so there's no sign-in. Anyone who can reach the
  port can queue or cancel a batch, or act as any station.

## Rules that must always hold
1. A pour that wasn't confirmed is never repeated until the bottle has been weighed again.
2. I'm never asked to take material out of a bottle.
3. I'm never asked to fill a bottle past its limit.
4. My batch passes only when every ingredient is within tolerance, in whole milligrams.
5. After an overshoot, my batch is enlarged and topped up if the bottle has room.
6. A station is only asked for what it has in stock and is precise enough to weigh.
7. A weight that the server has accepted is counted once, and is never lost, even in a crash.
