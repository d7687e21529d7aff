# Notes

## Open questions
- **Is a spike an "accepted sample"?** Taken as yes. It keeps its place in both bins, but its
  strength is replaced by that of its neighbors.
- **Where does the antenna point before anyone has logged a move?** Taken as straight up. If it
  didn't, log a backdated move, and the samples follow it.
- **Does "clock time" follow daylight saving?** Taken as yes, since the school's day does. A clock
  change can delay a verdict, but never counts toward the drift that one needs.
- **Does the Sun belong to the sky?** It keeps to the clock, so folding can't tell it from the
  school, and it's called `local`.
- **How rare must a wrong verdict be?** Rule 5 is statistical. About one in a thousand of the hard
  skies that `random_sky` makes in src/bumps.tests still gets one, such as seeds 4247, 8360, 8465,
  8991, 10649 and 10847. Most have a receiver that listens for only half of each day.
- **Who may see what?** Anyone may read the stacks. The equipment log names students, so only
  members may read it.

## Rules that must always hold
1. Every sample that was accepted lands in exactly one bin of star time and one of clock time.
2. A bump stays undecided until the data spans enough days for the two timescales to drift apart by
   more than its width.
3. Samples from different antenna pointings are never stacked together.
4. An accepted sample is never lost or changed, and sending it again doesn't count it twice.
5. The school's interference is never called sky, and the stars are never called local.
6. Only the receiver adds samples, and only members change the equipment log.
