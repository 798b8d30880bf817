# Reviews

## 2027-01-09, at e88608a (after promises)
One bug, which is a slow answer. I found no wrong plan or verdict, and no panic.

### What I tried
- 5,000 small ponds, with and without prices and promises, against an exact model of my own that
  tries every mix and every choice of early losses. The plans, `--try`, exit codes, worst cases and
  the rounding of the harvest, profit and promises all agreed. So did the named shortages, but for
  question 2. Many promises were at a batch's exact weight, or a milligram from it.
- About 100 odd inputs: figures at and past their limits, exponents, nulls, repeated and misspelled
  fields, Chinese and odd names, other encodings, the file twice or inside another, the report piped
  back in, and bad `--try` lists. Each was read rightly or refused.
- About 13,000 ponds of 5 to 30 kinds, for time. With up to 20 kinds, the slowest took 13 seconds.

### Bug: five species in six sizes each can take five minutes to plan
**Input.** The priced example, with its budget of 8000. The hatchery has each species in six sizes,
10 g apart, with 200 of each in batches of 10, and sells young fish at 14 a kg. Run this at the
project's top, and plan the file that it prints, with no options:

```python
import json
p = json.load(open("examples/priced-pond.json"))
m = p["money"]
lots = [(c, c["young_weight_g"] + 10 * i) for c in p["carp"] for i in range(6)]
name = lambda c, g: f"{c['name']} {g} g"
p["carp"] = [dict(c, name=name(c, g), young_weight_g=g, batch_size=10, hatchery_fish=200)
             for c, g in lots]
m["young_per_fish"] = {name(c, g): round(g * 0.014, 2) for c, g in lots}
m["harvest_per_kg"] = {name(c, g): m["harvest_per_kg"][c["name"]] for c, g in lots}
print(json.dumps(p))
```

**Right answer.** The plan, in seconds. It's a village pond with an ordinary price list. README.md
says that 30 kinds with prices usually take under a second, and at worst have taken 30 seconds. The
same file takes 0.1 seconds with `--profit`, or without the largest size of each species.

**What it did.** It printed nothing for about five minutes, and then gave a plan of 1722.9 kg. With
the kinds in reverse order, the same harvest took 58 seconds.

It isn't one unlucky file. I tried 144 ponds like it, with sizes 10 to 30 g apart, batches of 10 to
100, stocks of 200 to 500 and budgets of 8000 to 12000. Run four at a time, 20 of them took over 45
seconds. Five sizes of each species have taken 43 seconds, and four have taken 13. No promise is
needed.

### For the owner to decide
These follow README.md or NOTES.md, so they aren't counted as bugs, but each could mislead a farmer.

1. **Should "No allowed mix keeps every promise" name what really stops it?** It only says what's
   short with just the promised batches, which other fish may be able to supply. Take mud carp that
   eat only detritus, and grass carp whose droppings feed them. 300 kg of mud carp are promised,
   which takes 5 batches of each, at 100 a batch. With a budget of 900, the only reason given is
   "detritus: 25.00 kg a day would be eaten, but 12.50 is supplied". The budget isn't named, yet
   with 1000 there's a plan. Also, a promise that's beyond the hatchery hides every other shortage.
   In the priced example, promise 250 kg of common carp and 1000 kg of grass carp. Only the
   hatchery's common carp are named, though the grass and the budget are far short too.
2. **Should a wild group's shortage hide one that comes with early losses?** In one pond, snails and
   detritus (after early losses of grass carp) each rule out a fourth batch of mud carp. The plan
   and `--try` name the snails, and not the detritus. With ten times the snails, the plan is the
   same, and only then is detritus named. No unsafe mix is allowed because of this.
3. **Should the report warn when a plant is given as `at_most`?** It then only breathes for as much
   as is eaten. In the village example, change the phytoplankton to `{"at_most": 200}`. The plan is
   12,16,5,8,2, with 4.01 mg/L at dawn. If the algae do reach 200, that mix leaves 2.41, against a
   limit of 4. README.md advises `measured` for algae, but the report says nothing.

## 2027-01-09, at 386a11d (a second look, at the same code)
One bug, which is another slow answer. I found no wrong figure, plan or verdict, and no panic.

### What I tried
- The parts of the report that the first review didn't list. For 6,000 made-up ponds, I compared
  27,000 reports with an exact model of my own: each species' order, the tables of money, food,
  balance and oxygen, each shortage, the losses that it names, what rules out another batch, and the
  limiting resource. All agreed.
- About 100 odd inputs and commands: figures in quotes, huge exponents, each wrong shape of a biomass
  or a diet, names repeated by an escape, other scripts, deep nesting, misused options, a link, a
  pipe, a file name that isn't UTF-8, and closed streams. Each was read rightly or refused.
- 8,000 ponds of up to five kinds, with many ties or with extreme figures. Each was answered at once.
- About 5,500 ponds for time: each species from several hatcheries, ponds fed on pellets, and lists
  of sizes with no prices, with `--profit` or with promises. Only the lists of sizes were slow.
- Food webs of up to 60 unmeasured groups that eat each other. The slowest took about 2 seconds.

### Bug: `--profit` can take three and a half minutes, with no budget
This may be the first review's bug again. But that file has a budget and is quick with `--profit`,
and this one is the other way about, so a fix should be tried on both.

**Input.** The priced example with no budget, and twice the area, manure and feed. The hatchery has
each species in six sizes, 10 g apart, with just two batches of 100 of each. Run this at the
project's top, and plan the file that it prints with `--profit`:

```python
import json
p = json.load(open("examples/priced-pond.json"))
m = p["money"]
del m["budget"]
p["area_m2"], p["detritus"]["manure_kg_day"] = 4000, 60
p["feeds"] = [dict(f, kg_day=2 * f["kg_day"]) for f in p["feeds"]]
lots = [(c, c["young_weight_g"] + 10 * i) for c in p["carp"] for i in range(6)]
name = lambda c, g: f"{c['name']} {g} g"
p["carp"] = [dict(c, name=name(c, g), young_weight_g=g, batch_size=100, hatchery_fish=200)
             for c, g in lots]
m["young_per_fish"] = {name(c, g): round(g * 0.014, 2) for c, g in lots}
m["harvest_per_kg"] = {name(c, g): m["harvest_per_kg"][c["name"]] for c, g in lots}
print(json.dumps(p))
```

**Right answer.** The plan, in seconds. README.md says that 30 kinds with prices usually take under
a second, and at worst have taken 30 seconds. Here each kind has only 0, 1 or 2 batches to choose.

**What it did.** It printed nothing for 212 seconds, and then gave a plan of 3798.8 kg, with a
profit of 21321.38. With a dawn limit of 3, the same harvest and profit took just as long. That file
took 0.4 seconds without `--profit` or without the largest size of each species, and 32 seconds with
the kinds listed by size and not by species. These times are with three runs at once on four cores.

Of 150 ponds like it, two took over 40 seconds with `--profit`. The other has a budget, and took 150.
Lists of sizes can be slow in other ways too. With no `money` at all, 30 kinds have taken 25 seconds,
where README.md gives about half a second. With a budget, 20 kinds have taken 54 seconds.

### For the owner to decide
These follow README.md or NOTES.md, so they aren't counted as bugs. The three above are still open.

4. **Should the report tell the farmer to bring only the feed that's eaten?** The estimate of oxygen
   assumes that no spare feed goes into the pond. NOTES.md says so, but README.md and the report
   don't, and the report lists all of `kg_day` as "supplied". Give the village example 300 kg of
   grass a day. The plan is 13,16,1,8,2, with 4.01 mg/L at dawn and about 208 kg of feed spare. If
   that's thrown in and rots, which I tried by adding it to the manure, the same mix leaves 3.14,
   against a limit of 4. The example as it stands would leave 3.95.
5. **Should one promise be able to span several sizes of a species?** It belongs to one entry of
   `carp`. In the village example, list grass carp at 250 g and at 300 g, with 250 fish of each, and
   promise 500 kg on the first. There's no plan, since "the promise takes 400 fish, but the hatchery
   has 250". Without the promise, the plan buys both lots, and harvests 686 kg of grass carp. The
   adviser has to split the promise by hand.
