# Reviews

## 2027-01-08, second review, at c32a6cf
No new bug was found. The code hasn't changed since the first review, below, so its bug and its four questions still stand.

### For the owner to decide
Each of these was seen, and follows README.md or NOTES.md, but could mislead a user.
1. **Should a `*` row count as one target in "Targets that drive the budget"?** It counts as one for each region, so with many regions the ten lines can miss the indicator that matters most. With no options:

       regions.csv   region,villages,households,village_cost,household_cost,nonresponse
                     D1,500,75000,900000,20000,10%      and the same up to D10
                     D11,500,75000,200000,20000,10%     and the same up to D146

       rates.csv     indicator,region,rate,icc
                     nets,*,50%,0.05
                     water,*,75%,0.3

       targets.csv   indicator,region,margin
                     nets,*,7%
                     water,*,10%

   The plan costs 1,910,680,000. All ten lines are water, at 1.3% each, and nets is hidden in "Other targets take 83.3% of the cost". Yet widening the nets row by a tenth saves 224,120,000, and the water row only 35,000,000.
2. **Should the report or README.md say how to draw the villages?** Where villages differ in size, the margins hold if each is drawn in proportion to its size, and nothing says so. The example prints ±6.06 for clean water in Central, from 81 villages of 7 households. Simulated surveys gave these 95% margins, from 10,000 runs each:

   | Standard deviation of village size | Drawn in proportion to size | Drawn with equal chances, then weighted by size |
   |-|-|-|
   | none | ±6.15 | ±6.11 |
   | 60% of the mean | ±5.93 | ±7.06 |
   | 100% of the mean | ±5.92 | ±8.27 |

   NOTES.md advises giving the smallest village as `max_per_village`. That doesn't help here, since every village has more than 7 households.
3. **Should a blank `firm` in a region's own row undo a firm `*` row?** With the example's regions and rates, the targets `clean water,*,10%,yes` and `clean water,Karamoja,12%,` and `--budget 90,000,000`, Karamoja takes the whole cut, and gets a limit of ±15.00. The report does show that beside the limit that was asked for.

### What was tried
- **The cheapest plan for 3 to 15 regions.** Of 20,000 surveys with one national target, most with regional ones too, the 1,000 with the largest "at most" figure were solved exactly by a separate script. Two were over 1% above the cheapest, by 1.4% at worst. The figure was always true, but can be loose: it said 33.79% for a plan within 0.1%.
- **The same survey written another way.** 4,000 surveys of 3 to 12 regions were run again with their rows shuffled, an indicator given twice, and prices in another unit. The cost moved by 0.35% at most. A higher minimum, an added cap or tighter limits never saved over 0.3%. The printed shares added up to 100%, to within rounding.
- **Shares and savings with national targets and minimums.** Each target of 8,000 surveys of up to 6 regions was widened, and dropped where there was another. All 18,655 printed savings were exact. The first review's bug came up just once at over 1% of the cost (1.6%).
- **The ticket's rule that a minimum of 2 changes nothing.** 5,000 surveys, with budgets, firm targets, refusals and six confidence levels, gave the same output and exit code as a build of f323e0c, from before the option.
- **Time for other shapes.** 320 runs, from 15 regions with up to 100 indicators to 300 regions with up to 3, half of them with a budget of up to 100 times the plan's cost. The slowest took 34 seconds.
- **Files cut short.** The example's files were cut at each of their 815 bytes, with no crash. A cut that leaves valid rows is planned without warning, as when an icc of 0.30 becomes 0, but nothing in a CSV file could show it. Swapped files, and a report given as input, are refused.
- **Numbers and streams.** Exponents, huge values, `nan` and `-0` were read as meant or refused. If `--budget` is given twice, the last counts. A full or closed standard error doesn't change the exit code.

## 2027-01-08, at 29de011
One bug was found, in the list of targets that drive the budget. None was found in a plan, a cost or a margin.

### Bug: a target that drives the budget is left off the list
With no options:

    regions.csv   region,villages,households,village_cost,household_cost,nonresponse
                  Island,20,2000,20000,25000,0%

    rates.csv     indicator,region,rate,icc
                  nets,*,60%,0.05
                  water,*,30%,0.4

    targets.csv   indicator,region,margin
                  nets,*,10%
                  water,*,7.5%

**The right answer** lists water, with a share of at least 10%. The plan costs 2,900,000, and 2,610,000 without water's target. SPEC.md asks for the targets that drive the budget, and README.md says that dropping a target must save no more than its share. Water is also the only target that saves money when it's a tenth wider: 145,000 at ±8.25.

**The program** leaves water out, so a reader would conclude that no such widening saves anything:

    Targets that drive the budget
    Indicator  Area     Limit  Share of cost  Widened to  Would save
    nets       Island  ±10.00          96.9%      ±11.00           0
    The minimum of two villages in each region takes 3.1%.

It's rare. Of 35,471 surveys with one region and two targets, dropping one saved over 1% of the cost more than its share in 136, and over 5% more in 15. The worst case in any run had free travel and an icc of 1. There, dropping an unlisted target saved 38%.

### For the owner to decide
Each of these was seen, and may be what you want.
1. **Should a note be allowed to span lines?** In a file that's typed by hand, a ditto mark (`"`) under `notes` on two rows reads as one quoted note, as CSV says it should. So the second row is lost, with no warning. With the targets `nets,A,4%,"` and `nets,B,4%,"`, B got ±8.51 and a limit of `none`. With dittos on the example's last two regions, and only `*` rows for rates and targets, Karamoja was left out of the survey.
2. **Should a region named `Total` be refused?** A spreadsheet's row of totals is planned as a region if all of its cells are filled. With two real regions, it took 59% of the cost, and the report showed a national ±5.00 where the real regions' samples give ±6.37. The only sign is the extra rows named Total.
3. **Should the report itself name a region that can't have the minimum?** This is the open question in NOTES.md. With `--min-villages 50` and one region of 40 villages, a saved report still ends "The minimum of 50 villages in each region takes 70.0%", and the note that corrects it isn't in the file.
4. **Is it enough that a smaller scale "may happen to fit"?** When firm targets take nearly all of a budget, the gap can be wide. One survey got 154% for a budget of 30,300,000, though its plan at 110% fits too, and 20,000 more gave 101%. Likewise, a refusal named up to 0.6% more than the plan at another scale costs. These came up in 7 and in at most 54 of 30,000 surveys.

The owner has already accepted that margins from tiny samples are optimistic. ±10 on a rate of 98% does get just 12 households.

### What was tried
- The 16 given cases, which pass, and the edges of each option.
- About 60 odd files, with byte-order marks, other line ends and encodings, stray quotes, repeated columns and content, look-alike names and odd numbers. Also a link and pipes. Only 1 and 2 above could mislead.
- 70,000 random surveys of up to 10 regions, with caps, minimums, firm targets and budgets, and 30,000 with counts up to a billion and prices up to a trillion. A separate script, using README.md's formula, found no crash, missed limit, broken cap or minimum, wrong cost or margin, or spare village or interview. In the first set, 1% more money never gave a wider scale.
- 9,319 surveys of one or two regions against their cheapest plan. 78 were above it, by 1.7% at worst, and the "at most" figure was always true.
- About 100 runs with 146 regions and 10 indicators, including identical regions, free travel, limits at the best possible margin and small budgets. The slowest took 37 seconds. Two with 300 regions and small budgets took under 15.
