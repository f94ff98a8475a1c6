# Notes

## Open questions
1. **Can someone check the model's data against a handbook?** SPEC.md names no model, and no
   reference was at hand, so the compressibility figures were written from memory of published
   tables. The owner says that nobody can check them yet, so README.md keeps its warning.

## Rules that must always hold
1. If I add each gas up to its stop pressure, I end with the mix and the pressure that I asked for.
2. Both solvers give me the same stop pressures, to within 0.01 bar.
3. No stop is below the pressure that's already in my cylinder.
4. I'm never given stops that leave a cylinder above its rating, either at the fill's temperature
   or at 15 °C.
5. A fill that would need gas to be bled off is refused, and I'm given no stops for it.
6. A mix is taken only if it's in whole parts per thousand that sum to exactly 1000.
7. The highest target that I'm told of passes the rating's checks, and 0.01 bar more doesn't.
8. I'm never told to choose other gases when starting from a lower pressure would do.

## Other rules
- The atmosphere is 1.01325 bar. A cylinder at 0 bar still holds that much of its current mix, so
  one with air in it can't be filled with heliox or pure oxygen until it has been flushed.
- Air is 210 parts oxygen and 790 parts nitrogen.
- A part that a mix leaves out is zero, and a part that's given twice is an error.
- Pressures have at most two decimal places, and the temperature one. Stops are rounded to the
  nearest 0.01 bar, and a gas that wouldn't move the gauge is shown as "Add no helium".
- No gas is added unless it's listed, and the listed gases have to give the target exactly. A mix
  that only rounds to the target is refused. So one gas alone will, in practice, only top off a
  cylinder that already holds that mix.
- Gases are rejected if one is a blend of the others, such as oxygen, air and nitrox, since the fill
  would have many answers.
- A fill is refused first for a target above the rating, next for passing the rating at 15 °C, and
  then for a target below the current pressure. Any other is refused for bleeding if its gases could
  make the target in a vacuum, or if it would be accepted from a lower pressure in whole hundredths
  of a bar. The rest are refused for their gases.
- The highest target that a refusal gives goes by the rating alone. It may be below the current
  pressure, or be refused for another reason. If even 0 bar is too much, no target is given.
- An option other than `--add` can't be given twice.
