# Notes

## Open questions about the spec
None.

## Rules that must always hold
These are in the farmer's words, and comments in the code cite them by number. Rules 1, 2, 3 and 7
hold whichever species have early losses, whatever the prices are, and whatever I've promised.

1. In the mix that I'm told to buy, no food is eaten faster than it's supplied.
2. With that mix, dawn oxygen is never estimated below my limit, even on the last night.
3. I'm told to buy whole batches, and never more fish than the hatchery has.
4. No other mix that keeps those rules, my budget and my promises gives a larger harvest. With
   `--profit`, none gives a larger profit, or the same profit and a larger harvest. I'm only told
   that nothing can be stocked, or that my promises can't be kept, when that's so.
5. The books balance. What each group produces is eaten, is harvested or dies, and no food comes
   from nowhere.
6. A mistake in my figures is refused and named. It's never guessed at or skipped.
7. The mix that I'm told to buy never costs more than my budget.
8. A plan's harvest covers every promise, by its exact weight.
9. The report never shows a promise as kept when the harvest falls short of it.

## Other rules that a user would notice
### The input
- A figure can be up to about 9 trillion, and a hatchery's count can have 18 digits. A decimal
  figure may be written in quotes, as in `"2.5"`.
- Names are compared exactly, so "grass carp" and "Grass carp " are two.
- An unknown or repeated field is refused. So is a `money`, a `budget` or a `promised_kg` of `null`.
- A mistake in the JSON gives its line once. A bad share or price has its name given as the file
  spells it, even if the figure isn't JSON, as in `97%`. A price that's missing, bad, repeated or in
  the wrong list is refused with its list and its name, even if none of that thing would be bought.
- Without `money`, `--profit` is refused, even beside `--try`.
- If `--try` is given twice, the last one is judged.

### The pond
- Diets are fixed shares, so a species is held back by the scarcest food in its diet. Nothing eats
  carp.
- All of the manure is put in the pond. It adds to detritus, and doesn't make plankton grow faster.
- Dawn is never estimated above dusk, however strong the aerator is.
- A mix may use exactly what's supplied, and leave dawn oxygen exactly at the limit.

### The plan
- "Yields most" is the weight at harvest. The young fish's weight isn't subtracted, so a species may
  be bought even if its survivors weigh less than was put in.
- If mixes tie for the largest harvest, and with `--profit` for the profit too, any one may be
  chosen, but the same file gives the same one.
- With `--profit`, "the prices" rules out a batch just when it would lower the exact profit, whether
  or not anything else rules it out.
- A species may be left out. If the best mix has no fish at all, the report says what rules out the
  first batch of each. With `--profit`, that's told as "No mix earns more than an empty pond.", even
  if no fish could be stocked anyway.
- If even an empty pond fails, and no mix saves it, the report says what's short with no fish.

### Shortages and worst cases
- A worst case has early losses in just those stocked species whose losses lessen the spare
  detritus, or add to the night's use of oxygen. They're named in the file's order. Its line ends an
  allowed mix's report only if its exact figure is below that with every fish alive.
- Even in a mix that's short of detritus, the detritus that lost fish would have eaten counts as
  rotting when oxygen's worst case is chosen. So no choice of losses that takes dawn below the limit
  is missed.
- A shortage that shows with every fish alive is told with those figures. Any other has its worst
  case's figures, and names the losses. While a wild group is short with every fish alive, early
  losses aren't looked at.
- A rejected mix is counted in full, even beyond what can be had. It pays for all the fish and feed
  that it asks for, and an unmeasured group eats and breathes for all that's needed of it. So that
  group's own food, or oxygen, may be named as short too.

### The report
- An empty plan and a rejected mix have no table of money, and no lines for promises.
- The warning about spare feed follows the table of food whenever the pond lists a feed, even if
  none is spare or none is brought.
- In the balance, a carp's "harvested" is its survivors' daily growth, without their weight when
  they were bought. Its biomass is the last day's, for every fish that was bought.
- Each figure is rounded by itself from the exact one, so a total may differ from its rows by a
  little. Halves go upward, and a figure that could hide a shortfall goes to the safe side:
  - Dawn is rounded down, to as many places as the limit has, and at least two.
  - A shortage of food or of the budget rounds what's used up, and what there is down.
  - What's spare of a promise is rounded down, and what's missing up. Any promise above 0 counts,
    even one that's printed as 0.0.
  - Upward holds for a loss too, so a profit of -0.125 is printed as -0.12. A loss that rounds to
    nothing is printed as 0.00, with no minus sign.
