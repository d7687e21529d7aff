# Reviews

## 2027-01-08, at 2e596ca

Three bugs, each seen on the built server. None is in the flags or a stack's list of them.

Each case is on a fresh server at longitude -74 in America/New_York, and reads `GET /stacks/0/90`.
Unless it says otherwise, there's a reading on each minute from the local midnight that begins
2024-05-01. A reading is -70 plus the sources, with no noise. A star is bell-shaped in star time,
and its width is at half height.

### Bugs, worst first

1. **Two neighboring stars make a third that isn't there, and it's called `sky`.**
   - Input: 60 days with two stars, each 1.0 high and an hour wide, at 05:00 and 06:30.
   - Right: two `sky` bumps. The served star curve has just two peaks, both 1.0, with 0.42 between.
   - Got: three, all `sky` and seen on 60 of 60 days. They're at 05:00 (0.88 high), 06:32 (0.71) and
     06:06 (0.29, and 152 minutes wide).
   - There are still three with noise of 0.1, after a year, or with the stars two hours apart. With
     that noise, the third was at 05:22. README.md warns only that an overlap can measure narrow.
2. **A star is erased as spikes when the readings are about as far apart as it's wide.**
   - Input: 120 days of a reading every 15 minutes, with a star 3.0 high and 20 minutes wide at 05:00.
   - Right: about 2.9, as at a reading a minute. Rule 13 says that a star is never erased as spikes,
     and nothing limits the gap between readings.
   - Got: 179 readings replaced, a level of 0.48 at 05:00, and a `sky` bump 0.40 high and 52 minutes
     wide. With hourly readings and a star an hour wide, the level is 0.16 and there's no bump at all.
     Noise of 0.1 makes little difference to either.
3. **A dip makes bumps that are on neither curve, and some get a verdict.**
   - Input: 120 days from 2024-09-02, with readings 2.0 lower from 07:30 up to 15:30, Monday to
     Friday. This one needs noise: each reading adds the next `gauss(0, 0.1)` of Python's
     `random.Random(1)`.
   - Right: no bumps. NOTES.md says that dips aren't bumps, and no served level is over 0.061.
   - Got: four `local` bumps, at 07:00 (0.56 high), 16:02 (0.45), 04:08 (0.32) and 19:22 (0.25), and
     an undecided one. The clock curve is flat there, at about 0.05.

### Known gaps that could hurt, for the owner to decide

- **A machine on its own cycle can be called `sky`** (rule 5's exception). One that adds 2.0 for 15
  minutes in every 205, for 60 days with no star, makes seven `sky` bumps. It comes 5 minutes earlier
  each day, against the stars' 4. An hour-wide source at 13:00 that moves 45 minutes earlier every
  12 days is `sky` after 36.
- **Three wild readings in a row can cost a year its verdict** (rule 12's exception). Take 365 days
  with a star 1.0 high and an hour wide at 05:00, and -999 at 14:00, 14:01 and 14:02 on 2024-05-21.
  That gives four `undecided` bumps and no `sky`. Flagging the three mends it, but nothing in the
  reply says which day to flag.
- **Frequent spikes hide that star** (the limits in README.md). In 60 days with noise of 0.1, a 20%
  chance of a spike from 10 to 30 leaves no bump. A spike in every third reading leaves no `sky`.
- **A timer can keep a star from ever being `sky`** (README.md's "never clear"). One that adds 20 for
  6 minutes in every 20 leaves that star without it after a year, with noise of 0.02.
- **Interference that fills most of the day is reported in star time** (leveling's assumption). With
  2.0 added from 06:00 to 22:00 for 120 days, the only bump is an undecided one on the star curve,
  0.95 high.
- **An overlapping star is decided early** (rule 2). With just 15 days of bug 1's sky, one star is
  `sky` after 55 minutes of drift, though it's 60 wide.
- **Strangers can crowd out readers** (rule 11). Of 60 reads at once, on two years with a timer, one
  got 200 and the rest 429 or 504. The receiver's posts took at most 0.03 s meanwhile.

### Tried, with no bug found

- 110 stacks with random flags and moves, in nine time zones and mostly across a change of the
  clocks, after a kill and restart. Their counts, lists of flags and order of ties matched a separate
  model, and their levels and bumps matched a server that never had the flagged samples.
- No token, a wrong one, the receiver's and a member's. Only a member was shown a flag.
- Odd times, angles, notes, paths and queries, misspelled fields, and repeated requests.
- Eight callers at once with one batch, and with moves for one instant. A kill while posting lost no
  accepted sample. With its journal cut short, the server refuses to start.
- 450 drawn skies of only star-time sources had no `local`, and 450 of only interference no `sky`.
- 150 sparse or extreme sets of readings all got 200. A year with a timer took under 4 s.
