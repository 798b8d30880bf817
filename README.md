# Stocking a carp pond

Village fish farmers in China raise several kinds of carp in one pond, since one eats grass, others
filter plankton and others feed on the bottom. This command is for the adviser who tells such a
farmer which young fish to buy.

You describe the pond, its feeds and the hatchery's fish in a JSON file. The command balances the
pond's food web, and chooses the *mix*, which is the number of batches to buy of each species. It
finds the mix with the largest harvest. If you give it prices, it can keep to a budget, or find the
most profit instead. It can also keep promises to buyers.

## Which mixes are allowed
A mix is *allowed* if it keeps these four rules, and the command chooses no other:
- No food is eaten faster than it's supplied.
- The oxygen at dawn doesn't fall below the farmer's limit.
- Fish are bought in whole batches, and never more than the hatchery has.
- No more is paid out than the budget, if there is one.

Some young fish won't live until the harvest, and nobody knows when they will die. If they die at
the start of the season, their species has had *early losses*. That can leave a pond worse off,
since other fish may need their droppings, or they may have cleared matter that now rots. So a mix
has to keep the rules with every fish alive, and also whichever species have early losses.

## Planning a pond
Run these at the top of the project, to build the command and plan the example pond:

    stet build -o tmp/carp-pond
    tmp/carp-pond examples/village-pond.json

```
Young fish to buy  batches  fish  kg now  kg at harvest
grass carp              11   550   137.5          743.6
silver carp             16  1600    96.0         1123.2
bighead carp             4   200    16.0          169.3
common carp              8   400    20.0          245.5
black carp               2    40    16.0           70.7
total                   41  2790   285.5         2352.3

Expected harvest: 2352.3 kg after 240 days
Limiting resource: oxygen
```

The limiting resource is the one that rules out another batch for the most species, and all are
named if several tie. It may be a food, the oxygen, the hatchery or the budget. More of it alone may
not raise the harvest, since something else may stop those species too.

The report goes on to what rules out one more batch of each species, each food's supply, each
group's balance, and where the night's oxygen goes. Those tables are for every fish alive. If early
losses would leave less detritus (the manure and dead matter in the pond) or less oxygen, the report
ends with the worst case of each:

```
With early losses of grass carp: 63.30 kg a day of detritus is spare.
```

To judge a mix of your own, give the batches of each species in the file's order:

    tmp/carp-pond examples/village-pond.json --try 13,16,4,8,2

```
This mix is rejected.
- grass: 94.58 kg a day would be eaten, but 90.00 is supplied
- oxygen: 3.87 mg/L would be left at dawn, but the limit is 4.00
```

The exit code is 0 for a mix that's allowed, 1 if it's rejected or there's no plan with fish, 2 for
a mistake in the input, and 3 if the output was lost. The file `-` is standard input.

## Prices and a budget
`examples/priced-pond.json` is the same pond, with this section added:

```json
"money": {
  "young_per_fish": {
    "grass carp": 3.5, "silver carp": 0.5, "bighead carp": 1, "common carp": 0.8, "black carp": 8
  },
  "harvest_per_kg": {
    "grass carp": 13, "silver carp": 5, "bighead carp": 12, "common carp": 11, "black carp": 18
  },
  "feed_per_kg": {"grass": 0.1, "bran": 1.8},
  "other_costs": 3000,
  "budget": 8000
}
```

The plan above would pay out 10776.50, so it's now rejected. The largest harvest within the budget
is 1961.4 kg, with a profit of 8012.08. To get the most profit instead, add `--profit`:

    tmp/carp-pond examples/priced-pond.json --profit

```
Young fish to buy  batches  fish  kg now  kg at harvest
grass carp               5   250    62.5          338.0
silver carp             16  1600    96.0         1123.2
bighead carp             5   250    20.0          211.6
common carp              7   350    17.5          214.8
black carp               2    40    16.0           70.7
total                   35  2490   212.0         1958.3

Expected harvest: 1958.3 kg after 240 days
Expected profit: 8200.17
Limiting resource: the budget
```

The report also has a table of the season's money, and what's left of the budget. Of mixes with the
same profit, the largest harvest is chosen. A species that loses money is still bought if it lets
others earn more, and a plan may make a loss. With `--profit`, "the prices" rules out any further
batch that would lower the profit, and so can be named as the limiting resource.

## Promises to a buyer
Give a species `"promised_kg": 500`, and the plan buys enough batches for its exact weight at
harvest to reach that, even if it loses money. Of the mixes that keep every promise, the best is
chosen as before. This adds that promise of grass carp to the priced example, and plans for profit:

    sed 's/"name": "grass carp",/& "promised_kg": 500,/' examples/priced-pond.json |
      tmp/carp-pond - --profit

```
Expected harvest: 1937.0 kg after 240 days
Expected profit: 7914.35
Promised: 500.0 kg of grass carp, with 40.8 kg to spare
Limiting resource: the budget
```

A promise belongs to one entry of `carp`, and so to one size of a species. To draw on several sizes,
share it out among them yourself.

`--try` doesn't reject a mix for missing a promise, but says how much is missing. A promise never
outranks the food, the oxygen, the hatchery or the budget. If no allowed mix keeps them all, there's
no plan. The report then gives the fewest batches that the promises take, and the shortages that
`--try` would find with them. Here 1,000 kg is promised:

    sed 's/"name": "grass carp",/& "promised_kg": 1000,/' examples/priced-pond.json |
      tmp/carp-pond -

```
No allowed mix keeps every promise. With just the batches that they take (15,0,0,0,0):
- grass: 109.13 kg a day would be eaten, but 90.00 is supplied
- the budget: 9702.00 would be paid out, but there is 8000.00
```

Each promise that takes more fish than the hatchery has is named first. Any shortages that follow
are then for the whole batches that can be had. Here 250 kg of common carp is promised too:

    sed -e 's/"name": "grass carp",/& "promised_kg": 1000,/' \
        -e 's/"name": "common carp",/& "promised_kg": 250,/' examples/priced-pond.json |
      tmp/carp-pond -

```
No allowed mix keeps every promise.
- common carp: the promise takes 450 fish, but the hatchery has 420
With just the batches that they take, as far as the hatchery has them (15,0,0,8,0):
- grass: 109.13 kg a day would be eaten, but 90.00 is supplied
- the budget: 10989.68 would be paid out, but there is 8000.00
```

These shortages are those of the promised batches alone. Other fish might make one up, as grass
carp's droppings add to the detritus, but be stopped by something that isn't named, such as the
budget. The report offers no mix that comes nearest. If no mix is allowed even without the promises,
it says that instead, and doesn't mention them.

## The pond's file
Copy the example, whose figures are only illustrations, and put in your own. Weights are fresh
weights. A figure may have up to six decimal places. Each feed, wild group and species needs a name
of its own. The report uses "detritus", "oxygen" and "the hatchery", so those names are taken. In a
file with `money`, so are "the budget" and "the prices".

| Field | Meaning |
|-|-|
| `area_m2`, `depth_m`, `season_days` | The pond's size, and the days from stocking to harvest. |
| `oxygen.dusk_mg_l`, `dawn_limit_mg_l`, `night_hours` | The level at dusk, the farmer's limit at dawn, and the time between. |
| `oxygen.mud_mg_m2_h`, `decay_mg_kg` | What the bottom uses, and what a kg of uneaten detritus uses as it rots. |
| `oxygen.aerator_g_h` | What an aerator adds at night. It's optional. |
| `detritus.manure_kg_day`, `recycled_percent` | Manure that's added, and the part of all droppings and dead matter that becomes detritus. |
| `feeds` | Optional. Each has a `name`, and the most that the farmer can bring, `kg_day`. |
| `wild` | Optional. Plankton, snails and so on. Each has a `name`, `biomass_g_m2`, `growth_percent_day`, `oxygen_mg_kg_h`, the most of its growth that can be eaten, `edible_percent`, and for an animal, `feeding`. |
| `biomass_g_m2` | `{"measured": 120}` if it's known, or `{"at_most": 40}` to have it worked out. |
| `carp` | Each has a `name`, `batch_size`, `hatchery_fish`, `young_weight_g`, `growth_g_day`, `survival_percent`, `oxygen_mg_kg_h` and `feeding`. |
| `promised_kg` | Optional, for each species. The kg at harvest that a buyer has been promised. 0 is no promise. |
| `feeding` | The food for a kg of growth, `kg_per_kg_growth`, the part of it that's passed out, `droppings_percent`, and `diet_percent`, which shares 100 among feeds, wild groups and `detritus`. |
| `money` | Optional. `young_per_fish` and `harvest_per_kg` each have a price for every species, and `feed_per_kg` for every feed, if there are any. A price may be 0. |
| `money.other_costs`, `budget` | Manure, power, rent and so on, and the most that may be paid out. Both are optional. |

## The model
- Each living group's daily growth is eaten, is harvested or dies. Part of the dead matter and the
  droppings is recycled as detritus, so one species' waste feeds another.
- An `at_most` group gets the least biomass that can feed its eaters, and eats and breathes for just
  that much. So give `measured` for a group that blooms whether or not it's eaten, as algae do.
  Under the table of oxygen, the report warns of each `at_most` group that has no `feeding`.
- Only the feed that's eaten goes into the pond, and the report reminds you of that. Spare feed
  that's thrown in would rot, and take oxygen that isn't counted.
- Dawn oxygen is the level at dusk, less a night's use by living groups, mud and rotting detritus,
  plus what the aerator replaces. It's for the last night, when the fish are at full size.
- Each species is either all alive until the last day, or has had early losses. Then only its
  survivors eat, breathe and leave droppings, none of those dies, and the wild groups settle to
  suit. The harvest is the same either way.
- What's paid out is every young fish, a day's eaten feed times the season's days, and the other
  costs. The feed is for every fish alive, and includes what wild animals eat. What's taken in is
  the harvest at its prices, and it doesn't add to the budget. Profit is the difference.

The balance, the money and the limits are worked out in exact fractions.

## How long it takes
The search is exhaustive and has no time limit, so these times are only what's been seen. A *kind*
is one entry of `carp`, such as one size of a species.

| Pond | Usually | The slowest found |
|-|-|-|
| The village example | 0.01 s | |
| Its five species in six sizes each, with or without prices, a budget, promises or `--profit` | 0.1 s | 0.9 s, in 8,000 ponds and a hunt for slower ones |
| The same in twelve sizes each | 0.5 s | 2 s, in 200 ponds |
| 30 kinds that all yield just the same for their oxygen | 0.1 s | 1.3 s, in 60 ponds |
| 30 kinds with 20 wild groups, or 60 kinds with 20 | 0.5 s, or 3 s | 0.7 s, or 6 s, in four plans of each |
| 120 kinds | 3 s | 8 s, in 12 ponds |

## What's proved, and what isn't
`src/rules.stet` states the rules in the pond's own figures, apart from the code that works them
out. The proofs are about that model, and can't say that it suits a real pond.

The proofs begin once the JSON is decoded and the options are read, and end before the report is
written. They hold for any pond, on every run that gives an answer. A harvest here is the expected
one, at the survival that you entered.

**The plan is proved to be allowed.** Whichever species have early losses:
- The pond has a steady balance, in which no food is eaten faster than it's supplied.
- The last night doesn't take the oxygen below your limit.
- Fish are bought in whole batches, and never more than the hatchery has.
- No more is paid out than the budget.

**These are proved of the choice:**
- The plan's harvest covers every promise.
- If any allowed mix keeps the promises, there's a plan.
- Without `--profit`, no allowed mix that keeps the promises has a larger harvest. So a plan only
  has no fish when nothing can be stocked.
- With `--profit`, none has a larger profit, or the same profit and a larger harvest. Profits are
  compared with every fish alive and eating.
- It only finds that no mix at all is allowed when that's so, whatever has been promised.
- `--try` passes every allowed mix, and no other.

**These are proved of the figures:**
- A promise is judged kept just when the exact harvest covers it, and what's spare or missing is the
  exact difference.
- The totals paid out and taken in, for the plan or for `--try`, follow "The model" above.
- The plan's books balance, with every fish alive. What each group produces is eaten, is harvested
  or dies, and none of those is negative.
- In those books, no food comes from nowhere. A day's harvested growth and rotting detritus weigh no
  more than the feed that's eaten, the manure and the plants' growth.

**These are proved of the file's checks:**
- Figures that are each in range pass just when they fit together. That means that there's a species
  of carp, no name is already taken, each diet shares exactly 100 percent among known foods, no
  animal puts out more than it eats, the dawn limit isn't above the level at dusk, and each list of
  prices has just the names that belong in it.
- No food has a name that the report uses for another limiting resource.
- A pond is only refused for having no steady balance when its `at_most` groups eat each other as
  fast as their edible part grows, or faster.

**Some steps are checked on every run.** The search checks each mix that it takes and each set of
mixes that it rules out, and a fraction is checked when it's put in its lowest terms. The proofs
rest on those checks, and if one failed, the program would stop. It also checks the chosen mix
against fresh balances. For arithmetic on large numbers, the proofs rely on those of Stet's library.

**These are only tested:**
- decoding the file and the `--try` list, each figure's range, and the words that name a mistake
- that `--profit` and `--try` select the right job
- what rules out another batch, the limiting resource, and which shortages a rejected mix is told
- what's said to be short when the promises can't be kept, and that they're only blamed if some mix
  is allowed without them
- the species and the figures that the report gives for a worst case
- that early losses never add to the cost, so the budget only rejects a mix that's over it with
  every fish alive
- the printed report, with its names, biomass, dawn level, promises, warnings, totals and rounding,
  and the exit code
- that the program finishes, how long it takes, and that none of its checks fails

The tests have ponds that were worked out by hand, and 600 made-up ponds of different shapes, 200
of them with prices. On those a separate slow model tries every mix and every choice of early
losses, and also finds what holds the best mix back. It does so again with promises added. Another
2,100 ponds, of kinds that are hard for the search, each have to get an answer in time. Of those,
200 have each species in six sizes. The examples on this page are run too.

The tests that run the whole command are in `src/command/`, by subject. The slow model is in
`src/model.tests`. To check the proofs, run `stet prove --thorough`. To run the tests, run
`stet test --thorough --scripts`.
