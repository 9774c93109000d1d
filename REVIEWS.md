# Reviews

## 2027-01-08, at 29de011
One bug was found, in the list of targets that drive the budget. None was found in a plan, a cost or a margin.

### Bug: a target that drives the budget is left off the list
With no options:

    regions.csv   region,villages,households,village_cost,household_cost,nonresponse
                  Island,20,2000,20000,25000,0%

    rates.csv     indicator,region,rate,icc
                  nets,*,60%,0.05
                  water,*,30%,0.4

    targets.csv   indicator,region,margin
                  nets,*,10%
                  water,*,7.5%

**The right answer** lists water, with a share of at least 10%. The plan costs 2,900,000, and 2,610,000 without water's target. SPEC.md asks for the targets that drive the budget, and README.md says that dropping a target must save no more than its share. Water is also the only target that saves money when it's a tenth wider: 145,000 at ±8.25.

**The program** leaves water out, so a reader would conclude that no such widening saves anything:

    Targets that drive the budget
    Indicator  Area     Limit  Share of cost  Widened to  Would save
    nets       Island  ±10.00          96.9%      ±11.00           0
    The minimum of two villages in each region takes 3.1%.

It's rare. Of 35,471 surveys with one region and two targets, dropping one saved over 1% of the cost more than its share in 136, and over 5% more in 15. The worst case in any run had free travel and an icc of 1. There, dropping an unlisted target saved 38%.

### For the owner to decide
Each of these was seen, and may be what you want.
1. **Should a note be allowed to span lines?** In a file that's typed by hand, a ditto mark (`"`) under `notes` on two rows reads as one quoted note, as CSV says it should. So the second row is lost, with no warning. With the targets `nets,A,4%,"` and `nets,B,4%,"`, B got ±8.51 and a limit of `none`. With dittos on the example's last two regions, and only `*` rows for rates and targets, Karamoja was left out of the survey.
2. **Should a region named `Total` be refused?** A spreadsheet's row of totals is planned as a region if all of its cells are filled. With two real regions, it took 59% of the cost, and the report showed a national ±5.00 where the real regions' samples give ±6.37. The only sign is the extra rows named Total.
3. **Should the report itself name a region that can't have the minimum?** This is the open question in NOTES.md. With `--min-villages 50` and one region of 40 villages, a saved report still ends "The minimum of 50 villages in each region takes 70.0%", and the note that corrects it isn't in the file.
4. **Is it enough that a smaller scale "may happen to fit"?** When firm targets take nearly all of a budget, the gap can be wide. One survey got 154% for a budget of 30,300,000, though its plan at 110% fits too, and 20,000 more gave 101%. Likewise, a refusal named up to 0.6% more than the plan at another scale costs. These came up in 7 and in at most 54 of 30,000 surveys.

The owner has already accepted that margins from tiny samples are optimistic. ±10 on a rate of 98% does get just 12 households.

### What was tried
- The 16 given cases, which pass, and the edges of each option.
- About 60 odd files, with byte-order marks, other line ends and encodings, stray quotes, repeated columns and content, look-alike names and odd numbers. Also a link and pipes. Only 1 and 2 above could mislead.
- 70,000 random surveys of up to 10 regions, with caps, minimums, firm targets and budgets, and 30,000 with counts up to a billion and prices up to a trillion. A separate script, using README.md's formula, found no crash, missed limit, broken cap or minimum, wrong cost or margin, or spare village or interview. In the first set, 1% more money never gave a wider scale.
- 9,319 surveys of one or two regions against their cheapest plan. 78 were above it, by 1.7% at worst, and the "at most" figure was always true.
- About 100 runs with 146 regions and 10 indicators, including identical regions, free travel, limits at the best possible margin and small budgets. The slowest took 37 seconds. Two with 300 regions and small budgets took under 15.
