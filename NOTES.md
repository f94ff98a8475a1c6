# Notes

## Open questions
1. **Can someone check the model's data against a handbook?** SPEC.md names no model, and no
   reference was at hand, so the compressibility figures were written from memory of published
   tables. The owner says that nobody can check them yet, so README.md keeps its warning.

## Rules that must always hold
1. If I follow the steps of a fill or a refill, I end with the mix and the pressure that I asked for.
2. Both solvers give me the same refusal, bleed and flush, and the same stops to within 0.01 bar.
3. No stop is below the pressure that's in my cylinder when I begin to add its gas.
4. I'm never given stops that leave a cylinder above its rating, either at the fill's temperature
   or at 15 °C.
5. `fill` refuses whatever would need gas to be bled off, and gives me no stops for it.
6. A mix is taken only if it's in whole parts per thousand that sum to exactly 1000.
7. The highest target that I'm told of passes the rating's checks, and 0.01 bar more doesn't. With
   `--hot`, one of those checks is that its hot pressure is within the rating.
8. I'm never told to choose other gases when starting from a lower pressure would do.
9. A refill never has me add any gas but the last above my bank's pressure.
10. I'm never told to bleed further than I must, nor to flush when bleeding would do.
11. A refill is never refused if it works as it is, after bleeding or after a flush, unless the plan
    that I'd get without `--hot` is too hot.
12. If I stop at the hot pressure, with the gas at the hot temperature, the cylinder cools to the mix
    and pressure that I asked for.
13. Both solvers decide alike whether there's a hot stop, and their hot pressures are within 0.01 bar.
14. No target at or below one that I'm told of is refused for the rating or the heat.
15. With `--hot`, every step but the last gas's is as it would be without it.
16. `--bank` never changes a bleed that leaves under 0.01 bar to add before the last gas.

## Other rules
- The atmosphere is 1.01325 bar. A cylinder at 0 bar still holds that much of its current mix, so
  one with air in it can't be filled with heliox or pure oxygen until it has been flushed.
- Air is 210 parts oxygen and 790 parts nitrogen.
- A part that a mix leaves out is zero, and a part that's given twice is an error.
- Pressures have at most two decimal places, and the temperature one. Stops are rounded to the
  nearest 0.01 bar, and a gas that wouldn't move the gauge is shown as "Add no helium".
- No gas is added unless it's listed, and the listed gases have to give the target exactly. A mix
  that only rounds to the target is refused. So one gas alone will, in practice, only top off a
  cylinder that already holds that mix.
- Gases are rejected if one is a blend of the others, such as oxygen, air and nitrox, since the fill
  would have many answers.
- A fill is refused first for a target above the rating, next for passing the rating at 15 °C, and
  then for a target below the current pressure. Any other is refused for bleeding if its gases could
  make the target in a vacuum, or if it would be accepted from a lower pressure in whole hundredths
  of a bar. The rest are refused for their gases.
- With `--hot`, a fill that would otherwise be accepted is refused if its hot pressure, as it would be
  printed, is above the rating. A hot cylinder gets no allowance above it.
- The highest target that a refusal gives depends only on the target mix, the rating and the two
  temperatures. So a cold fill's may be below the current pressure, any may be refused for another
  reason, and a higher one may be accepted if its last gas doesn't heat the cylinder. If even 0 bar
  is too much, no target is given.
- A refusal for the heat gives that target only if it's above the pressure at which the refused plan
  would begin adding gas. A refill to the lower target may bleed further than that plan.
- An option other than `--add` can't be given twice.
- `fill`'s refusal for bleeding ends with "; refill gives the steps" just when `refill`, with the
  same options, would give a plan.
- A start *works* if `fill` would accept it without `--hot`, and either no gas but the last is added
  above `--bank`, or those gases together raise the gauge by under 0.01 bar. Both go by the exact
  pressures. So if they come to 0.01 bar or more, a gas that's shown as "Add no helium" counts unless
  none at all is needed. A gas may be added right up to the bank's pressure.
- A refill is refused first for the rating, as a fill is, though a cylinder that's above its rating
  now may be bled. One with no plan is refused for the bank if it would have one without `--bank`,
  and otherwise in the words that `fill` would use from 0 bar. Only then is the heat looked at.
- After a flush, the cylinder is taken to hold only the flush gas, at 0 bar. Under 0.001 bar of the
  old gas is really left.
- The mix that skipping a flush would give has each part rounded down, and the missing thousandths
  go one each to the largest remainders. Ties go to oxygen, then helium.
