# topoff

topoff is a command-line tool for technical divers and fill-station operators who blend nitrox,
trimix or heliox by adding one gas at a time. You tell it what's in a cylinder and what you want in
it, and it tells you the gauge pressure at which to stop adding each gas. It allows for the
compressibility of real helium, oxygen and nitrogen, because at filling pressures the ideal-gas rule
misses by several bar.

**Analyze every fill before it's breathed.** The model's data was written from memory of published
tables, and nobody has checked it against a reference.

## Filling a cylinder

Build the program with Stet, from the top of this project:

    stet release -o out/topoff

The `fill` command prints the stops in order. This fills an empty cylinder, which last held air,
with trimix 21/35:

    $ out/topoff fill --mix air --pressure 0 --rating 232 --temperature 20 \
        --target-mix o2=210,he=350,n2=440 --target-pressure 200
    1. Add helium up to 66.73 bar (+66.73)
    2. Add oxygen up to 85.37 bar (+18.64)
    3. Add air up to 200.00 bar (+114.63)

Each line gives the reading to stop at, and how far the gauge rises to reach it.

- A mix is `air`, `helium`, `oxygen`, `nitrogen`, or whole parts per thousand that sum to 1000.
- Pressures are in gauge bar, from 0 to 400. So is the cylinder's rating, and you can give 400 for
  one that's rated higher.
- The rating is for 15 °C. A colder fill is refused if it would pass the rating once it warmed to
  15 °C, and the refusal gives the highest target that wouldn't. **A cylinder can still pass its
  rating above 15 °C:** air that's filled to 232 bar at 15 °C reads about 256 bar at 35 °C.
- The temperature is from -20 to 70 °C, and is the gas's own whenever the gauge is read, so let the
  cylinder cool before each stop, or give `--hot` for the last one.
- The gases are helium, oxygen and air, in that order. To list your own, give `--add MIX` up to
  three times. None of them may be a blend of the others, as nitrox is of oxygen and air.
- The listed gases have to give the target exactly, and a mix that only rounds to it is refused. So
  in practice, one gas alone can only top off a cylinder that already holds that mix.
- The stops are found by Newton's method, or by bisection if you give `--solver bisection`.
- The program exits with 1 if it refuses the fill, and with 2 if an option is wrong.

## Bleeding or flushing first

`fill` refuses a cylinder that has to be bled or flushed. `refill` takes the same options, and gives
the whole job:

    $ out/topoff refill --mix air --pressure 80 --rating 232 --temperature 20 --bank 140 \
        --target-mix o2=210,he=350,n2=440 --target-pressure 200
    1. Bleed down to 48.76 bar (-31.24)
    2. Add helium up to 121.61 bar (+72.85)
    3. Add oxygen up to 140.00 bar (+18.39)
    4. Add air up to 200.00 bar (+60.00)

    $ out/topoff refill --mix o2=210,he=350,n2=440 --pressure 80 --rating 232 --temperature 20 \
        --target-mix o2=320,n2=680 --target-pressure 230
    1. Bleed down to 0.00 bar (-80.00)
    2. Flush with air 3 times: add it up to 10.00 bar, then bleed down to 0.00 bar
    3. Add no helium
    4. Add oxygen up to 30.33 bar (+30.33)
    5. Add air up to 230.00 bar (+199.67)
    Skipping the flush would give o2=320,he=2,n2=678

- `--bank BAR`, from 20 to 400, is the highest pressure that your banks can reach. It limits every
  gas but the last listed one, which is taken to come from the compressor. If the other gases come
  to under 0.01 bar, the bank doesn't matter, and one that it can't reach is shown as "Add no oxygen".
- `refill` bleeds only if it must, and then to the highest pressure that works. Bleeding chills the
  gas, so let it come back to the fill's temperature before you read the gauge.
- It flushes only if no bleeding would do and the target is at least 20 bar, with the last listed
  gas that works. The cylinder is then taken to hold only that gas. The last line is the mix that
  the same amounts of gas would give with no flush.

## Stopping while the cylinder is hot

The compressor heats the cylinder as the last gas goes in. Give either command `--hot CELSIUS`, and
you needn't wait for it to cool and top it up again:

    $ out/topoff fill --mix air --pressure 10 --rating 232 --temperature 20 --hot 45 \
        --target-mix o2=210,he=350,n2=440 --target-pressure 200
    1. Add helium up to 77.90 bar (+67.90)
    2. Add oxygen up to 96.44 bar (+18.54)
    3. Add air up to 220.21 bar at 45.0 C (200.00 bar once it cools)

- `--hot` is the gas's temperature by the time that the last listed gas is in, from `--temperature`
  to 70 °C. Every other pressure is still read at `--temperature`.
- **A last gas that raises the cool gauge by 5 bar or less keeps its ordinary line,** and is never
  refused for the heat. That goes by the exact pressures, so "(+5.00)" can be on either side of it.
- **Stop at the hot pressure only if the gas really is that hot.** A few bar more than that won't
  warm it much.
- **A fill whose hot pressure would be above the rating is refused.** The refusal says to fill it
  cool, and gives the highest target whose hot pressure is within the rating, if that would add any
  gas. The one above can go to 210.61 bar. Without `--hot`, it can still go to 232 bar.
- `--hot` never changes a refill's bleed or flush. If that plan is too hot, it's refused.

## What's proved, and what's only tested

The proofs hold for every mix, pressure and temperature that the program takes, and allow for
floating-point rounding. They're about the model below, and say nothing of how near it is to real
gases. They begin once the command line has been read, and end before the answer is put into words.

These promises are proved of every fill and refill whose steps are printed:
1. **The stops lead to the mix that you asked for.** Each stop, hot or cool, is within 0.008 bar of
   the exact pressure on the way to the target. After a flush, that's for a cylinder that holds only
   the flush gas.
2. **No stop is below what's in the cylinder** when its gas begins to go in, so `fill` refuses a job
   that needs bleeding.
3. **No stop is above the rating,** and the target's gas fits within the rating at 15 °C, to within
   0.00001 bar.
4. **The two solvers agree.** They accept the same jobs, choose the same bleed or flush, and give
   stops that are within 0.01 bar.
5. **A refill bleeds no further than it must,** and flushes only if no bleeding would do. No stop but
   the last raises the gauge past the bank's pressure.

The first and the fourth have one exception. If a refill starts at or above the bank's pressure, it
may leave out gases before the last that come to about 0.01 bar. Where that leads is only tested.

These are proved too:
- A fill is accepted if the listed gases give the target exactly, and the rating and the heat allow
  it. That covers the fills that need at least 0.001 bar of each gas, apart from one that's no part
  of either mix. With one or two gases, both mixes have to be blends of them.
- A refill is refused only if none of the plans above would work, or if the first that does is too
  hot. `--hot` plays no part in choosing that plan.
- The rating is blamed only if the target would pass it, as it is or at 15 °C, to the same
  0.00001 bar. The gases are never blamed if a lower starting pressure would do.
- The heat counts just when the last gas raises the cool gauge by over 5 bar. The bank rules out a
  start only if a gas would end above it, and those before the last come to 0.01 bar. Both of those
  hold to within 0.0005 bar.
- No target at or below the highest one that's worked out is refused for the rating or the heat.
- Working out a fill's stops or a refill's plan always ends, and never panics.

These are only tested:
- The options are read rightly, the chosen solver is used, and every job that's accepted is printed.
- Each line or refusal has the right words and numbers. That includes when a refusal suggests a
  target, and when it points to `refill`.
- The stops' roundings don't add up to much. An operator who follows the printed stops, hot or cool,
  ends within 0.015 bar of each gas's amount, or 0.02 bar if a gas was left out for the bank. The
  cylinder is then at most 0.01 bar above its rating at 15 °C.
- A flush keeps to the rating and leaves under 0.001 bar of the old gas, and the mix that's given for
  skipping it is right.
- Exact ties go the right way, as when the last gas is just 5 bar or the cylinder is at its target.
- The model is near a virial equation, and Newton's method is faster than bisection.

src/rules.stet says exactly what a fill has to do, and src/refill_rules.stet what a refill has to
choose. `stet prove --list-claims` lists every claim.

## The model

The compressibility factor Z is interpolated in pressure and temperature from a table in
src/model.stet, with a term for the extra room that helium takes when it's mixed with the others.
It's tested to be within 0.6% of a virial equation at 27 °C, and within 1.3% at -23 °C. "Exact"
means exact under this model, whose own error is much larger than the solvers'. The proofs rest on
bounds on the table, which the build checks, so new data that breaks them won't build.

## Speed

`out/topoff bench` times both solvers over about 900 typical fills, each from its request to its
stops. Its first table times one fill at a time, by the code that `fill` runs, and its second times
the batch. They're the first and the last of the ways below.

There are three ways to work out a fill. They're proved to refuse alike and to give stops within
0.01 bar, and tested to give exactly the same ones. The batch's proof covers only `bench`'s use of
it. These are their best times for a typical fill, on one core of a machine with AVX-512.

| Function | Newton | Bisection | How it works |
|-|-|-|-|
| `Fill.plain_stops` | 190 ns | 500 ns | The plain code |
| `Fill.stops` | 86 ns | 170 ns | An estimate, with rearranged arithmetic (src/estimate.stet) |
| `batch.each_outcome` | 17 ns | 24 ns | The same estimate, for 32 fills at a time |

The estimate takes each solver's own steps. It leaves a fill to the plain code if any decision is
within 1e-9 bar of going the other way, if Newton's method needs a third step, if it takes a search
to tell whether bleeding would help, or if the gases aren't helium, oxygen and air, in that order.

The `fill` command uses the plain code, since a run takes about 0.2 ms, and nearly all of that goes
on starting the process. So does `refill`. If the bank is in the way, it tries each lower pressure in
turn, which adds about a millisecond at most.

- slow/load.stet times 20 million fills, and slow/runs.py times 2,000 runs of `fill`.
- slow/speed.stet checks that Newton's method is the faster in the first two ways, and slow/speed.sh
  in both of `bench`'s tables.
- slow/compare.stet compares the three ways on 200 million random fills.
- src/main.counts is a profile that the build uses. After a large change, take it again with
  `stet build --profile -- slow/profile.sh`.

## Working on it

Run `stet prove --thorough` and `stet test --thorough --scripts` before a change lands. NOTES.md has
the rules that must always hold.

- src/main.stet runs the commands, and has the claims about what they print. src/command_line.stet
  reads the options, and src/wording.stet words the answers.
- src/fill.stet works out a fill, with the heat's rule in src/hot.stet and the bank's in
  src/bank.stet. src/refill.stet chooses a bleed or a flush. The lemmas are in src/proofs/.
- src/commands/ has the tests that run the whole program, with a file for each subject.
  src/operator.tests is a slow, separate model of an operator who follows the stops.
