# Notes

## Open questions
None.

## Rules that must always hold
Rules 2, 5, 7 and 8 are about verdicts, which are statistical. They take it that the club listens
all day, and flagged hours aren't listening. README.md has their exceptions, under "Limits of the
verdicts". The owner accepts the rates that it gives for the Sun's seasons, and for listening for
part of the day.

1. Every sample that was accepted lands in exactly one bin of star time and one of clock time. That
   includes a spike, though its strength is replaced by that of its neighbors, and a flagged sample,
   which counts once however many flags cover it.
2. A bump stays undecided until the data spans enough days for the two timescales to drift apart by
   more than its measured width at half height.
   - Drift counts once it has come full circle, so five days in one January and five in the next
     decide a bump an hour wide. It still has to be seen to move.
   - A change of the clocks can delay a verdict, but never counts toward the drift.
3. Samples from different antenna pointings are never stacked together.
4. An accepted sample is never lost or changed, and sending it again doesn't count it twice.
5. Interference is never called sky, whatever the clocks do.
   - That goes for anything that comes back every 24 hours, and for any part or smear of it. The Sun
     counts, with its growing, fading and wandering through the seasons.
   - It also goes for the school's interference when that starts, stops or is rescheduled, or when
     its timer is reset days after the clocks change. The exception is interference that keeps
     moving earlier at the stars' pace.
6. Only the receiver adds samples, and only members read or change the equipment log and the flags,
   which name students. Anyone may read the stacks, with or without the flags applied.
   - So only a member's stack lists any flags. Anyone else's has no `flags` if a sample is flagged,
     and the empty list if none is. A wrong token, or the receiver's, reads as no token does.
7. A real star is never called local. It's called sky once it has been watched for long enough,
   clear of stronger sources, however faint it is beside them. Rules 2 and 5 come first.
   - That holds across a change of the clocks, and with the Sun in the readings.
   - It holds in spite of a timer that gains or loses up to ten seconds a day, a daily dip of up to
     an hour, or a logged change that makes the star up to three times as tall or a third as tall.
8. Stars that stand apart are each listed once, and make no `sky` bump that isn't there. They stand
   apart if the star curve falls between them to under half of the fainter one's height.
9. A flagged sample has no effect on any level, bump or verdict, unless the reader asks to ignore
   flags. Apart from the counts of `samples` and `flagged`, and the list of `flags`, a stack is just
   what it would be had that sample never been posted. Withdrawing a flag undoes it exactly.
10. A stack lists a flag at most once, and the flag covers exactly as many of the stack's samples as
    it says.
11. Readers of the stacks never hold up the receiver. They may crowd each other out.
12. Spikes in up to a fifth of a day's readings, with ordinary readings around them, are replaced
    and don't hide a star. They may go up or down, and come regularly or by chance.
    - Where spikes are most of a reading and its neighbors, they may be kept as interference. The
      owner accepts that at a reading a minute, that includes spikes that chance puts in a row.
13. A star, or interference that lasts ten minutes at a reading a minute, is never erased as spikes.
    - README.md has two limits to this, under "What can be erased as spikes": a star whose readings
      are about as far apart as it's wide, and interference that crosses midnight.
14. A year with a timer's 72 bumps a day is served within 10 seconds, and two years without a 504,
    even with 1,000 flags. The answer reflects every sample, change and flag before it.

## Other rules
- A batch of samples is saved whole or not at all. A second strength for one instant gets 409.
- A strength is in any one unit, within ±1,000,000, and is kept to thousandths, so a unit as large
  as watts would make every sample 0. Decibels suit best, since leveling cancels a change of gain.
- A sample or a change from before 2000, or over five minutes in the future, gets 400.
- A minute holds up to 1,000 samples, and the log 10,000 changes, with notes of 1 to 2,000 bytes. A
  page of the log or the flags has 200. One address may read the stacks 120 times a minute.
- A move applies from its own instant on, and two can't share an instant. Any member may withdraw
  any change or flag.
- A flag may be in the future, but can't start before 2000. Its note may be as long as a change's. A
  weekday that's named twice counts once.
- An empty `?flags=` gets 400, though an empty `?from=` or `?to=` counts as left out.
- Pointings are the same only if they match to 0.01°. Azimuth 360 is 0, and straight up has no
  azimuth. Going back to a pointing continues its stack.
- A day runs from local midnight, and its baseline is its median, in which each sample counts for
  the time until the next, up to 12 minutes. An equipment change of any kind starts a new baseline.
- Up to 30 readings that are each within four seconds of the last are a burst, which is also a spike
  if its median is far from those of the bursts around it.
- The noise that a spike has to stand out from is that of the quieter part of the day. So in hours
  that are many times noisier, some ordinary readings are replaced too.
- One or two samples with a baseline to themselves have no spikes, since nothing can outvote them.
- A flicker of one step of the receiver is never a spike, if its steps are a whole unit or finer.
- A bump is six times the noise above its curve's median. Dips aren't bumps, and nor is the smear
  that a bump leaves on the other curve, though the served curves still show it.
- A wide bump that lies mostly under taller, narrower ones isn't listed. It adds to their height.
- A daily dip of up to about two hours is left out of the search, as if it were flagged, if it comes
  on over an eighth of the days. So a star isn't watched on a day when it's in the dip.
- A bump is seen on a day that shows at least half of its average height, which a stronger bump
  passing by can hide. To be `sky`, it has to be seen on most days, and hold its strength
  throughout. Over half of its height also has to show between samples taken at the same time of
  day, and still show if the days are cut in two anywhere and only those in the same part are
  compared.
- Where a star's strength jumps at a logged change, the days on each side are held to their own
  average, and aren't compared with each other. To allow for noise, the jump may measure up to four
  times. A day counts with the equipment that it began with.
- In the search for bumps, a day whose samples skip a bin gives it the level between the nearest
  ones, if both are within 12 minutes. The served curves have only real samples.
- Changing `LONGITUDE` or `TIME_ZONE` refolds all of the stored samples.
