# Notes

## Open questions
- **Who wins when two bookings in one room disagree?** The warmer one does. So badminton that runs
  straight into the toddlers' hour ends warmer than its players asked for.
- **Should a room be heated while its door stands open?** We say no, to save oil, unless it risks
  frost. So a door switch that sticks at "open" leaves a booking cold, and the daemon is told why.
- **Does one open door stop the whole hall from learning?** Only its own room. The daemon should
  report a door for each room that it chills.

## Rules that must always hold
1. The boiler is never told to fire unless a valve is confirmed open, and is told to stay open.
2. The boiler always gets its minimum rest between runs, even if the daemon restarts or the clock
   is changed.
3. A room that risks frost is heated, with or without bookings, and even with its door open.
4. Readings taken with a door open never change the learned rates.
5. A booked room is warm when its people arrive, if the boiler can manage that.
6. No oil is burned unless some room needs it, for a booking or against frost.
