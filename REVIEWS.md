# Reviews

## 2027-01-09, at e88608a (after promises)
One bug, which is a slow answer. I found no wrong plan or verdict, and no panic.

### What I tried
- 5,000 small ponds, with and without prices and promises, against an exact model of my own that
  tries every mix and every choice of early losses. The plans, `--try`, exit codes, worst cases and
  the rounding of the harvest, profit and promises all agreed. So did the named shortages, but for
  question 2. Many promises were at a batch's exact weight, or a milligram from it.
- About 100 odd inputs: figures at and past their limits, exponents, nulls, repeated and misspelled
  fields, Chinese and odd names, other encodings, the file twice or inside another, the report piped
  back in, and bad `--try` lists. Each was read rightly or refused.
- About 13,000 ponds of 5 to 30 kinds, for time. With up to 20 kinds, the slowest took 13 seconds.

### Bug: five species in six sizes each can take five minutes to plan
**Input.** The priced example, with its budget of 8000. The hatchery has each species in six sizes,
10 g apart, with 200 of each in batches of 10, and sells young fish at 14 a kg. Run this at the
project's top, and plan the file that it prints, with no options:

```python
import json
p = json.load(open("examples/priced-pond.json"))
m = p["money"]
lots = [(c, c["young_weight_g"] + 10 * i) for c in p["carp"] for i in range(6)]
name = lambda c, g: f"{c['name']} {g} g"
p["carp"] = [dict(c, name=name(c, g), young_weight_g=g, batch_size=10, hatchery_fish=200)
             for c, g in lots]
m["young_per_fish"] = {name(c, g): round(g * 0.014, 2) for c, g in lots}
m["harvest_per_kg"] = {name(c, g): m["harvest_per_kg"][c["name"]] for c, g in lots}
print(json.dumps(p))
```

**Right answer.** The plan, in seconds. It's a village pond with an ordinary price list. README.md
says that 30 kinds with prices usually take under a second, and at worst have taken 30 seconds. The
same file takes 0.1 seconds with `--profit`, or without the largest size of each species.

**What it did.** It printed nothing for about five minutes, and then gave a plan of 1722.9 kg. With
the kinds in reverse order, the same harvest took 58 seconds.

It isn't one unlucky file. I tried 144 ponds like it, with sizes 10 to 30 g apart, batches of 10 to
100, stocks of 200 to 500 and budgets of 8000 to 12000. Run four at a time, 20 of them took over 45
seconds. Five sizes of each species have taken 43 seconds, and four have taken 13. No promise is
needed.

### For the owner to decide
These follow README.md or NOTES.md, so they aren't counted as bugs, but each could mislead a farmer.

1. **Should "No allowed mix keeps every promise" name what really stops it?** It only says what's
   short with just the promised batches, which other fish may be able to supply. Take mud carp that
   eat only detritus, and grass carp whose droppings feed them. 300 kg of mud carp are promised,
   which takes 5 batches of each, at 100 a batch. With a budget of 900, the only reason given is
   "detritus: 25.00 kg a day would be eaten, but 12.50 is supplied". The budget isn't named, yet
   with 1000 there's a plan. Also, a promise that's beyond the hatchery hides every other shortage.
   In the priced example, promise 250 kg of common carp and 1000 kg of grass carp. Only the
   hatchery's common carp are named, though the grass and the budget are far short too.
2. **Should a wild group's shortage hide one that comes with early losses?** In one pond, snails and
   detritus (after early losses of grass carp) each rule out a fourth batch of mud carp. The plan
   and `--try` name the snails, and not the detritus. With ten times the snails, the plan is the
   same, and only then is detritus named. No unsafe mix is allowed because of this.
3. **Should the report warn when a plant is given as `at_most`?** It then only breathes for as much
   as is eaten. In the village example, change the phytoplankton to `{"at_most": 200}`. The plan is
   12,16,5,8,2, with 4.01 mg/L at dawn. If the algae do reach 200, that mix leaves 2.41, against a
   limit of 4. README.md advises `measured` for algae, but the report says nothing.
