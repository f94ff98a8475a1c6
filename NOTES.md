# Notes

## Rules that must always hold
1. If I follow the steps of a fill or a refill, I end with the mix and the pressure that I asked for.
   If I stop at a hot pressure, with the gas at the hot temperature, I have them once it cools.
2. Both solvers give me the same refusal, bleed and flush, and decide alike whether there's a hot
   stop. Their stops, hot or cool, are within 0.01 bar.
3. No stop is below the pressure that's in my cylinder when I begin to add its gas. So `fill` refuses
   whatever would need gas to be bled off, and gives me no stops for it.
4. I'm never given stops that leave a cylinder above its rating, either at the fill's temperature
   or at 15 °C.
5. A mix is taken only if it's in whole parts per thousand that sum to exactly 1000.
6. The highest target that I'm told of passes the rating's checks, and 0.01 bar more doesn't. With
   `--hot`, one of those checks is that its hot pressure is within the rating. No target at or below
   it is refused for the rating or the heat.
7. I'm never told to choose other gases when starting from a lower pressure would do.
8. A refill never has me bleed further than I must, nor flush when bleeding would do. It's never
   refused if it works as it is, after bleeding or after a flush, unless the plan that I'd get
   without `--hot` is too hot.
9. A refill never has me add any gas but the last above my bank's pressure, and `--bank` never
   changes a bleed that leaves under 0.01 bar to add before the last gas.
10. `--hot` changes no step but the last gas's.

## Other rules

### Gases and numbers
- The atmosphere is 1.01325 bar. A cylinder at 0 bar still holds that much of its current mix, so
  one with air in it can't be filled with heliox or pure oxygen until it has been flushed.
- Air is 210 parts oxygen and 790 parts nitrogen.
- A part that a mix leaves out is zero, and a part that's given twice is an error.
- An option other than `--add` can't be given twice.
- Pressures have at most two decimal places, and temperatures one. Stops are rounded to the nearest
  0.01 bar, and a gas that wouldn't move the gauge is shown as "Add no helium".

### Refusals
- A fill is refused first for a target above the rating, next for passing the rating at 15 °C, and
  then for a target below the current pressure. Any other is refused for bleeding if its gases could
  make the target in a vacuum, or if it would be accepted from a lower pressure in whole hundredths
  of a bar. The rest are refused for their gases.
- A refill is refused first for the rating, as a fill is, though a cylinder that's above its rating
  now may be bled. One with no plan is refused for the bank if it would have one without `--bank`,
  and otherwise in the words that `fill` would use from 0 bar.
- The heat is looked at last, in a fill or a refill that would otherwise be accepted. It's the hot
  pressure as it would be printed that has to be within the rating.
- `fill`'s refusal for bleeding ends with "; refill gives the steps" just when `refill`, with the
  same options, would give a plan.
- The highest target that a refusal gives depends only on the target mix, the rating and the two
  temperatures. So a cold fill's may be below the current pressure, any may be refused for another
  reason, and a higher one may be accepted if its last gas doesn't heat the cylinder. If even 0 bar
  is too much, no target is given.
- A refusal for the heat gives that target only if it's above the pressure at which the refused plan
  would begin adding gas. A refill to the lower target may bleed further than that plan.

### Refills
- A start *works* if `fill` would accept it without `--hot`, and either no gas but the last is added
  above `--bank`, or those gases together raise the gauge by under 0.01 bar. Both go by the exact
  pressures. So if they come to 0.01 bar or more, a gas that's shown as "Add no helium" counts unless
  none at all is needed. A gas may be added right up to the bank's pressure.
- The mix that skipping a flush would give has each part rounded down, and the missing thousandths
  go one each to the largest remainders. Ties go to oxygen, then helium.
