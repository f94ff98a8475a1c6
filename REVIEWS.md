# Reviews

## 2027-01-07: independent review

### What I tried
- About 90,000 fills through the built program, with both solvers, against a separate calculation
  from the same data. They had three gases, including nearly alike ones, and favored the limits of
  pressure and temperature. Exactly the possible ones were accepted. An operator who followed the
  printed stops ended at most 0.012 bar from a gas's target amount, where README.md says 0.015.
- The three ways to work out a fill, on 40 million fills a solver, with tiny top-offs, nearly equal
  mixes, and lists of up to 70 fills with mixed supplies. No answer differed.
- Odd numbers and mixes, bytes that aren't UTF-8, a full or closed output, and `bench` without
  AVX-512. Newton's method was the faster in all three ways. Bad model data stops the build.

I had no reference either, so the model's data is still unchecked (NOTES.md, question 1).

### One bug, now fixed
`fill --mix air --pressure 0 --target-mix air --target-pressure 300 --rating 3000 --temperature 20`
should exit with 2, since pressures are from 0 to 400 bar. It printed "Add air up to 300.00 bar",
for a cylinder whose 3000 psi is 207 bar. A negative rating exited with 1, and blamed the target.

### For the owner to decide
These do as NOTES.md says, and SPEC.md doesn't settle them, so they're unchanged.
1. **A cold fill passes the rating once it's warm** (question 3). Air filled to a rating of 232 bar
   at 5 °C reaches 271 bar at 35 °C, and filled at -20 °C it reaches 296 bar at 20 °C. There's no
   warning. The alternative is to compare the rating with the pressure at a set temperature.
2. **One gas can't change a mix, and two seldom can** (question 2). Air at 100 bar and 20 °C, topped
   with oxygen to 115.91 bar, is nitrox 32 to within 0.002 parts per thousand. With `--add oxygen`,
   that target is refused, as is every other from 115 to 117 bar. So is trimix `o2=208,he=350,n2=442`
   from helium and nitrox 32, in a cylinder with air at 0 bar. The alternative is to accept a mix
   that rounds to the target, or to work out the final pressure for the user.
3. **A refusal can give the wrong advice** (question 4). From nitrogen at 190 bar to `o2=100,n2=900`
   at 200 bar, it says to choose other gases. None would help, and the usual ones do it from 150 bar.
   The alternative is to blame bleeding whenever some lower starting pressure would do.

## 2027-01-07: second independent review, after `refill` and `--hot`

### What I tried
- About 48,000 fills and refills through the built program, with both solvers, against a separate
  calculation that tries every start. They had one to three gases, with and without `--bank` and
  `--hot`, and favored the limits. Each plan was the one that NOTES.md asks for, as was each refusal
  for the rating, the heat or the bank. An operator who followed the printed lines ended at most
  0.011 bar from a gas's target amount, and hot pressures were within 0.006 bar.
- Each suggested target in those, and 0.01 bar more, and whether `fill` points to `refill` rightly.
- 20,000 more flushes, most with a gas missing from the target or with few gases. None panicked.
- Odd and repeated values of `--hot` and `--bank`, a full output, and `bench`. The slowest fill or
  refill took 0.3 s on a busy machine.

The model's data is still unchecked (NOTES.md, question 1). I found no wrong stop.

### One bug: a hot refill's "at most" isn't a limit
    refill --mix air --pressure 150 --target-mix o2=210,he=350,n2=440 --rating 232 \
        --temperature 20 --hot 45 --target-pressure 230

- **What it did.** It refuses, and says "choose a target of 229.83 bar at most". Choose 229, and it
  refuses for the same reason, with "210.73 bar at most". Choose 225, and it's "210.86 bar at most".
  Of the 1,921 targets from 210.62 to 229.82 bar, 1,123 are refused for the heat. Yet 232 is accepted.
- A cold refill does it too. With `--temperature 5 --hot 35 --target-pressure 232`, it says "fill to
  222.20 bar at most", and then refuses 222 with "205.64 bar at most".
- **The right answer** is a limit that can be followed, so that no target under it is refused for
  the rating. In the first case that's 210.61 bar, which README.md gives for the same mix, rating and
  temperatures. "At most" tells the operator that a round number just below will do. NOTES.md allows
  that a higher target may be accepted, but not that a lower one is refused for the same reason.
  No unsafe stop is printed.

### For the owner to decide
These do as NOTES.md or README.md says. The first three are for the refill above, with other targets.
1. **A hot stop is given for 0.01 bar of air, which heats nothing.** For 200 bar, oxygen goes to
   199.99 bar, and the next line is "Add air up to 220.21 bar at 45.0 C". If the gas reaches only
   25 °C, an operator who stops there has 216 bar with 32.7% helium, in place of 200 bar with 35%.
   README.md warns of it, but the output doesn't, and the hot line doesn't show how much is added.
   It's the usual case: over half of the targets that I tried from 180 to 210 bar end so. The
   alternative is to give no hot stop, or a warning, when very little of the last gas is needed.
2. **The same 0.01 bar decides whether a refill is refused.** 230 bar is refused for the compressor's
   heat, while 231 and 232 bar are accepted with "Add no air". The same alternative would settle it.
3. **The solvers' last lines can be 21 bar apart.** For 207 bar, Newton's method ends with oxygen at
   207.00 bar and "Add no air". Bisection has 206.99 bar, and then "Add air up to 227.99 bar at
   45.0 C". The alternative is to have both decide alike whether the last gas is added.
4. **`--hot` can cost a flush, and the plan doesn't say why.** From nitrogen at 0 bar to air at its
   rating of 232 bar and 20 °C, with `--add helium --add air --add oxygen --hot 45`, it flushes only
   to avoid the little oxygen that would come last. Then it adds 232 bar of air with no hot stop,
   since air isn't listed last. The alternative is to refuse for the heat.

## 2027-01-07: third independent review, of how the answers fit together

I found no new bug. The second review's bug is still there, since no code has changed.

### What I tried
- 30,000 requests, each run again with one thing changed. These all held:
  - `fill` and `refill`, run from where a bleed or a flush leaves the cylinder, give the plan's stops.
    A finished cylinder needs nothing more.
  - A higher bank, or a fuller cylinder, never means a lower start. A higher rating never refuses.
  - Without `--bank` and `--hot`, the order of `--add` doesn't change a refusal or a bleed.
  - `--hot` at the fill's own temperature changes only the last line's wording. Without `--hot`,
    every answer is that of the build from before `--hot` was added.
- README.md's `stet release`, whose program answered those requests alike, and everything in slow/,
  which the gate doesn't run. All of it works.
- 8,500 of `fill`'s suggested targets, and some just under each. None was refused for the rating or
  the heat, so I saw the second review's bug only in `refill`.
- 4,500 flushes, following the printed stops with the flush left out, under a separate calculation.
  Each part of the "Skipping the flush" mix was right to within 1.2 parts per thousand.
- Odd numbers and mixes, as `--option value` and `--option=value`, in both commands, and the help.

The model's data is still unchecked (NOTES.md, question 1).

### For the owner to decide
Both do as NOTES.md says, and neither prints a wrong stop.
1. **`--bank` can waste gas, or refuse, for a job that needs only the compressor.** To thin a mix:

       refill --mix o2=210,he=350,n2=440 --pressure 180 --rating 232 --temperature 20 \
           --target-mix o2=210,he=250,n2=540 --target-pressure 200

   That says to bleed to 139.71 bar, add no helium, add no oxygen, and add air. So the banks aren't
   opened. Yet with `--bank 100`, it bleeds 72 bar more, and then adds 25.78 bar of helium and
   6.37 bar of oxygen. With `--bank 60` it empties and flushes the cylinder, and with `--bank 50` it
   says that the bank's pressure is too low. Nitrox 36 to nitrox 32 goes the same way, and bleeds
   52 bar more with `--bank 100`. `--add air` is no way out, since it's refused for its gases.

   The refill's ticket asked for this: a gas counts against the bank unless none at all is needed,
   and here it's too little to move the gauge. But it also said "Gas is dear, so never bleed more",
   and nothing in the output shows that the cheaper plan exists. The alternative is to leave out of
   the bank's check a gas that doesn't move the gauge.
2. **A suggested hot target can be below what's in the cylinder.** Top off nitrox 32 from 220 to
   232 bar, with `--rating 232 --temperature 20 --hot 45`. `fill` says "choose a target of 206.29 bar
   at most". It refuses that target and points to `refill`, which says to bleed off 13.71 bar and add
   nothing. So an operator who follows the advice lets out good gas, where a cool fill would reach
   232 bar. The alternative is to suggest no target below the current pressure, and to say that the
   fill can be done cool.
