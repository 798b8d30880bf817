# Notes

## Open questions about the spec
None.

## Rules that must always hold
1. In the mix that I'm told to buy, no food is eaten faster than it's supplied, whichever species
   have early losses.
2. With that mix, dawn oxygen is never estimated below my limit, even on the last night, and
   whichever species have early losses.
3. I'm told to buy whole batches, and never more fish than the hatchery has.
4. No other mix that keeps those rules, my budget and my promises gives a larger harvest. With
   `--profit`, none gives a larger profit, or the same profit and a larger harvest. I'm only told
   that nothing can be stocked, or that my promises can't be kept, when that's so.
5. The books balance. What each group produces is eaten, is harvested or dies, and no food comes
   from nowhere.
6. A mistake in my figures is refused and named. It's never guessed at or skipped.
7. The mix that I'm told to buy never costs more than my budget, whichever species have early
   losses. Whatever the prices, it keeps rules 1 to 3.
8. A plan's harvest covers every promise, by its exact weight. Whatever I've promised, the plan
   keeps rules 1 to 3 and 7.
9. The report never shows a promise as kept when the harvest falls short of it.

## Other rules that a user would notice
- "Yields most" is the weight at harvest. The young fish's weight isn't subtracted, so a species may
  be bought even if its survivors weigh less than was put in.
- Diets are fixed shares, so a species is held back by the scarcest food in its diet.
- The limiting resource is the one that stops the most species. The hatchery and the budget count as
  resources, and with `--profit`, so do the prices.
- Names are compared exactly, so "grass carp" and "Grass carp " are two.
- The search has no time limit.
- A mix may use exactly what's supplied, and leave dawn oxygen exactly at the limit.
- A worst case has early losses in just those stocked species whose losses lessen the spare
  detritus, or add to the night's use of oxygen. They're named in the file's order.
- Even in a mix that's short of detritus, the detritus that lost fish would have eaten counts as
  rotting when oxygen's worst case is chosen. So no choice of losses that takes dawn below the limit
  is missed.
- A shortage that shows with every fish alive is told with those figures. Any other has its worst
  case's figures, and names the losses. While a wild group is short with every fish alive, early
  losses aren't looked at.
- A worst case's line ends an allowed mix's report only if its exact figure is below that with every
  fish alive.
- If mixes tie for the largest harvest, and with `--profit` for the profit too, any one may be
  chosen, but the same file gives the same one.
- Resources that tie for limiting are all named.
- A species may be left out. If the best mix has no fish at all, the report says what rules out the
  first batch of each. If even an empty pond fails, and no mix saves it, it says what's short then.
- When a mix needs more of an unmeasured group than it can reach, that group still eats and
  breathes for all that's needed. So the group's own food, or oxygen, may be named as short too.
- If `--try` is given twice, the last one is judged.
- All of the manure is put in the pond. It adds to detritus, and doesn't make plankton grow faster.
  Nothing eats carp.
- The warning about spare feed follows the table of food whenever the pond lists a feed, even if
  none is spare or none is brought.
- In the balance, a carp's "harvested" is its survivors' daily growth, without their weight when
  they were bought. Its biomass is the last day's, for every fish that was bought.
- Dawn is never estimated above dusk, however strong the aerator is. It's printed rounded down,
  to as many places as the limit has, and at least two.
- These are refused: an unknown or repeated field, two things with one name, a diet that names an
  unknown food or doesn't add up to exactly 100, an animal whose growth and droppings outweigh its
  food, a dawn limit above the level at dusk, and unmeasured groups that eat each other as fast as
  they grow.
- A mistake in the JSON gives its line once. A bad share or price has its name given as the file
  spells it, even if the figure isn't JSON, as in `97%`.
- The names "detritus", "oxygen" and "the hatchery" are taken, since the report uses them. In a file
  with `money`, so are "the budget" and "the prices".
- A decimal figure may be written in quotes, as in `"2.5"`.
- A figure can be up to about 9 trillion, and a hatchery's count can have 18 digits.
- Each species needs both prices and each feed one, even if none of it is bought. A price that's
  missing, bad, repeated or in the wrong list is refused, with its list and its name.
- A `budget` or a `money` of `null` is refused, and isn't taken to mean that there's no limit.
- Money is rounded halves upward, for a loss too, so a profit of -0.125 is printed as -0.12. A loss
  that rounds to nothing is printed as 0.00, with no minus sign.
- A rejected mix pays for all the fish and feed that it asks for, even beyond what can be had.
- Each sum of money is rounded by itself, so a total may differ from its rows by a little. A
  shortage of the budget rounds what's paid out up, and the budget down.
- With `--profit`, "the prices" rules out a batch just when it would lower the exact profit, whether
  or not anything else rules it out.
- With `--profit`, a best mix with no fish is told as "No mix earns more than an empty pond.", even
  if no fish could be stocked anyway. No report of an empty plan or a rejected mix has the money
  table.
- Without `money`, `--profit` is refused, even beside `--try`.
- A `promised_kg` of `null` is refused. Any promise above 0 counts, even one that's printed as 0.0.
- A promise's figures are each rounded from the exact ones: the promise halves upward, what's spare
  down, and what's missing up. A rejected mix has no lines for promises.
- When no allowed mix keeps every promise, the report offers no mix that comes nearest. It names
  each promise that takes more fish than the hatchery has. It then gives the shortages that `--try`
  would, if there are any, for each promise's fewest batches, cut down to the whole batches that the
  hatchery has.
- If no mix is allowed even without the promises, the report is the same as without them.
