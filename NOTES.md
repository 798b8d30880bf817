# Notes

## Open questions about the spec
- **What is "yields most"?** It's taken as the weight of fish at harvest. The weight of the young
  fish isn't subtracted, and prices play no part.
- **When do fish die?** The brief doesn't say, so the safer answer is taken: every fish that's
  bought eats and breathes until the last day, and only the survivors are harvested. A pond whose
  losses come early could carry somewhat more.
- **Do fish change their diet when a food runs low?** They're taken not to. A diet is fixed shares,
  so a species is held back by the scarcest food in it.
- **What is "the limiting resource" when each species has its own?** It's taken as the one that
  rules out another batch for the most species. The hatchery counts as a resource.

## Rules that must always hold
1. In the mix that I'm told to buy, no food is eaten faster than it's supplied.
2. With that mix, dawn oxygen is never estimated below my limit, even on the last night.
3. I'm told to buy whole batches, and never more fish than the hatchery has.
4. No other mix that keeps those rules gives a larger harvest, and I'm only told that nothing can
   be stocked when that's so.
5. The books balance. What each group produces is eaten, is harvested or dies, and no food comes
   from nowhere.
6. A mistake in my figures is refused and named. It's never guessed at or skipped.
