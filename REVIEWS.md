# Reviews

## 2027-01-07: independent review

### What I tried
- About 90,000 fills through the built program, with both solvers, against a separate calculation
  from the same data. They had three gases, including nearly alike ones, and favored the limits of
  pressure and temperature. Exactly the possible ones were accepted. An operator who followed the
  printed stops ended at most 0.012 bar from a gas's target amount, where README.md says 0.015.
- The three ways to work out a fill, on 40 million fills a solver, with tiny top-offs, nearly equal
  mixes, and lists of up to 70 fills with mixed supplies. No answer differed.
- Odd numbers and mixes, bytes that aren't UTF-8, a full or closed output, and `bench` without
  AVX-512. Newton's method was the faster in all three ways. Bad model data stops the build.

I had no reference either, so the model's data is still unchecked (NOTES.md, question 1).

### One bug, now fixed
`fill --mix air --pressure 0 --target-mix air --target-pressure 300 --rating 3000 --temperature 20`
should exit with 2, since pressures are from 0 to 400 bar. It printed "Add air up to 300.00 bar",
for a cylinder whose 3000 psi is 207 bar. A negative rating exited with 1, and blamed the target.

### For the owner to decide
These do as NOTES.md says, and SPEC.md doesn't settle them, so they're unchanged.
1. **A cold fill passes the rating once it's warm** (question 3). Air filled to a rating of 232 bar
   at 5 °C reaches 271 bar at 35 °C, and filled at -20 °C it reaches 296 bar at 20 °C. There's no
   warning. The alternative is to compare the rating with the pressure at a set temperature.
2. **One gas can't change a mix, and two seldom can** (question 2). Air at 100 bar and 20 °C, topped
   with oxygen to 115.91 bar, is nitrox 32 to within 0.002 parts per thousand. With `--add oxygen`,
   that target is refused, as is every other from 115 to 117 bar. So is trimix `o2=208,he=350,n2=442`
   from helium and nitrox 32, in a cylinder with air at 0 bar. The alternative is to accept a mix
   that rounds to the target, or to work out the final pressure for the user.
3. **A refusal can give the wrong advice** (question 4). From nitrogen at 190 bar to `o2=100,n2=900`
   at 200 bar, it says to choose other gases. None would help, and the usual ones do it from 150 bar.
   The alternative is to blame bleeding whenever some lower starting pressure would do.
