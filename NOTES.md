# Notes

## Open questions about the spec
- **When do fish die?** The brief doesn't say. Every fish that's bought is taken to eat, breathe and
  leave droppings until the last day, and only the survivors are harvested. That's safe for most
  ponds, but not where one species lives on another's droppings or clears rotting matter. If the
  grass carp's losses come early, a mix that's allowed can then run short of detritus or oxygen. The
  alternative is to require that a mix also keeps the rules with only its survivors.
- **What is "yields most"?** It's taken as the weight of fish at harvest. The weight of the young
  fish isn't subtracted, and prices play no part. So where there's room, a species is bought even if
  so few survive that they weigh less than was put in. The alternative is the weight gained.
- **Do fish change their diet when a food runs low?** They're taken not to. A diet is fixed shares,
  so a species is held back by the scarcest food in it.
- **What is "the limiting resource" when each species has its own?** It's taken as the one that
  rules out another batch for the most species. The hatchery counts as a resource. More of it may
  not raise the harvest, if something else stops each of those species too. The alternative is the
  resource whose lifting would add the most.
- **Are "grass carp" and "Grass carp " one name?** Names are compared exactly, so they're two, and
  each has its own stock at the hatchery. The alternative is to refuse such a pair.
- **Should a long search stop?** It runs until it has the best mix, however long that takes. The
  alternative is a time limit, after which it gives a mix that may not be the best.

## Rules that must always hold
1. In the mix that I'm told to buy, no food is eaten faster than it's supplied.
2. With that mix, dawn oxygen is never estimated below my limit, even on the last night.
3. I'm told to buy whole batches, and never more fish than the hatchery has.
4. No other mix that keeps those rules gives a larger harvest, and I'm only told that nothing can
   be stocked when that's so.
5. The books balance. What each group produces is eaten, is harvested or dies, and no food comes
   from nowhere.
6. A mistake in my figures is refused and named. It's never guessed at or skipped.

## Other rules that a user would notice
- A mix may use exactly what's supplied, and leave dawn oxygen exactly at the limit.
- If mixes tie for the largest harvest, any one may be chosen, but the same file gives the same one.
- Resources that tie for limiting are all named.
- A species may be left out. If the best mix has no fish at all, the report says what rules out the
  first batch of each. If even an empty pond fails, and no mix saves it, it says what's short then.
- When a mix needs more of an unmeasured group than it can reach, that group still eats and
  breathes for all that's needed. So the group's own food, or oxygen, may be named as short too.
- If `--try` is given twice, the last one is judged.
- Only the feed that's eaten is put in the pond, but all of the manure is. Manure adds to detritus,
  and doesn't make plankton grow faster. Nothing eats carp.
- In the balance, a carp's "harvested" is its survivors' daily growth, without their weight when they
  were bought. Its biomass is the last day's, for every fish that was bought.
- Dawn is never estimated above dusk, however strong the aerator is. It's printed rounded down,
  to as many places as the limit has, and at least two.
- These are refused: an unknown or repeated field, two things with one name, a diet that names an
  unknown food or doesn't add up to exactly 100, an animal whose growth and droppings outweigh its
  food, a dawn limit above the level at dusk, and unmeasured groups that eat each other as fast as
  they grow.
- The names "detritus", "oxygen" and "the hatchery" are taken, since the report uses them.
- A decimal figure may be written in quotes, as in `"2.5"`.
- A figure can be up to about 9 trillion, and a hatchery's count can have 18 digits.
