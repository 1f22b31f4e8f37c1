# Notes

## Open questions
- **Should a whole kit be ordered for a job that needs only some of it?** The spec allows no surplus
  but pack leftovers, so it isn't. A part that comes no other way is flagged, and the flag names the
  kit. A table that wants the kit ordered anyway can give that part a row of its own.
- **Does a companion that the job also lists count once or twice?** Twice, since a spare adapter
  costs less than a missing one. The trail shows both.
- **When two rows for a part both cover a vehicle, does the narrower or the later one win?** Neither.
  If they disagree, the part is flagged.

## Rules that must always hold
1. I'm never given a replacement that's meant for other serial numbers.
2. A replacement never comes without the adapters and other companions that it needs.
3. What I order covers what the job needs: nothing is lost, nothing is added, and I'm told what will
   be left over from each pack.
4. Every number that I'm told to order is on sale today, and hasn't been replaced for my vehicle.
5. If a trail is circular or uncertain, my old number is flagged, and nothing is ordered for it.
6. One job never changes another's order, and only one is held at a time.
