# topoff

Works out the gauge pressures at which to stop when blending helium, oxygen and nitrogen, allowing
for the compressibility of real gases. It has two solvers, bisection and Newton's method.

**Analyze every fill before it's breathed.** The model's data was written from memory of published
tables, and nobody has checked it against a reference.

## Running it

    stet release -o out/topoff

To fill an empty cylinder with trimix 21/35:

    $ out/topoff fill --mix air --pressure 0 --rating 232 --temperature 20 \
        --target-mix o2=210,he=350,n2=440 --target-pressure 200
    1. Add helium up to 66.73 bar (+66.73)
    2. Add oxygen up to 85.37 bar (+18.64)
    3. Add air up to 200.00 bar (+114.63)

- A mix is `air`, `helium`, `oxygen`, `nitrogen`, or whole parts per thousand that sum to 1000.
- Pressures are gauge bar, from 0 to 400. So is the rating: give 400 for a cylinder that's rated
  higher.
- The rating is for 15 °C. A colder fill is refused if it would pass the rating once it warmed to
  15 °C, and the refusal gives the highest target that wouldn't. **A cylinder can still pass its
  rating above 15 °C:** air that's filled to 232 bar at 15 °C reads about 256 bar at 35 °C.
- The temperature is from -20 to 70 °C, and is the gas's own whenever the gauge is read, so let the
  cylinder cool before each stop, or give `--hot` for the last one.
- `--add MIX`, up to three times, gives the gases and their order. The default is helium, oxygen, air.
  None of them may be a blend of the others, as nitrox is of oxygen and air.
- The listed gases have to give the target exactly, and a mix that only rounds to it is refused. So
  in practice, one gas alone can only top off a cylinder that already holds that mix.
- `--solver bisection` uses bisection in place of Newton's method.
- It exits with 1 if the fill is refused, and with 2 for a wrong option.

`fill` refuses a cylinder that has to be bled or flushed. `refill` takes the same options, and gives
the whole job:

    $ out/topoff refill --mix air --pressure 80 --rating 232 --temperature 20 --bank 140 \
        --target-mix o2=210,he=350,n2=440 --target-pressure 200
    1. Bleed down to 48.76 bar (-31.24)
    2. Add helium up to 121.61 bar (+72.85)
    3. Add oxygen up to 140.00 bar (+18.39)
    4. Add air up to 200.00 bar (+60.00)

    $ out/topoff refill --mix o2=210,he=350,n2=440 --pressure 80 --rating 232 --temperature 20 \
        --target-mix o2=320,n2=680 --target-pressure 230
    1. Bleed down to 0.00 bar (-80.00)
    2. Flush with air 3 times: add it up to 10.00 bar, then bleed down to 0.00 bar
    3. Add no helium
    4. Add oxygen up to 30.33 bar (+30.33)
    5. Add air up to 230.00 bar (+199.67)
    Skipping the flush would give o2=320,he=2,n2=678

- `--bank BAR`, from 20 to 400, is the highest pressure that your banks can reach. It limits every
  gas but the last listed one, which is taken to come from the compressor. If the other gases come
  to under 0.01 bar, the bank doesn't matter, and one that it can't reach is shown as "Add no oxygen".
- It bleeds only if it must, and then to the highest pressure that works. Bleeding chills the gas,
  so let it come back to the fill's temperature before you read the gauge.
- It flushes only if no bleeding would do and the target is at least 20 bar, with the last listed
  gas that works. The last line is the mix that the same amounts of gas would give with no flush.

The compressor heats the cylinder as the last gas goes in. Give either command `--hot CELSIUS`, and
you needn't wait for it to cool and top it up again:

    $ out/topoff fill --mix air --pressure 10 --rating 232 --temperature 20 --hot 45 \
        --target-mix o2=210,he=350,n2=440 --target-pressure 200
    1. Add helium up to 77.90 bar (+67.90)
    2. Add oxygen up to 96.44 bar (+18.54)
    3. Add air up to 220.21 bar at 45.0 C (200.00 bar once it cools)

- `--hot` is the gas's temperature by the time that the last listed gas is in, from `--temperature`
  to 70 °C. Every other pressure is still read at `--temperature`.
- **A last gas that raises the cool gauge by 5 bar or less keeps its ordinary line,** and is never
  refused for the heat. That goes by the exact pressures, so "(+5.00)" can be on either side of it.
- **Stop at the hot pressure only if the gas really is that hot.** A few bar more than that won't
  warm it much.
- **A fill whose hot pressure would be above the rating is refused.** The refusal says to fill it
  cool, and gives the highest target whose hot pressure is within the rating, if that would add any
  gas. The one above can go to 210.61 bar. Without `--hot`, it can still go to 232 bar.
- `--hot` never changes a refill's bleed or flush. If that plan is too hot, it's refused.

`out/topoff bench` times both solvers over about 900 typical fills, each from its request to its
stops. Its first table times one fill at a time, by the code that `fill` runs, and its second times
the batch. They're the first and the last of the ways below.

## Speed

There are three ways to work out a fill, which give the same answers. These are their best times
for a typical fill, on one core of a machine with AVX-512.

| Function | Newton | Bisection | How it works |
|-|-|-|-|
| `Fill.plain_stops` | 190 ns | 500 ns | The plain code |
| `Fill.stops` | 86 ns | 170 ns | An estimate, with rearranged arithmetic (src/estimate.stet) |
| `batch.each_outcome` | 17 ns | 24 ns | The same estimate, for 32 fills at a time |

The estimate takes each solver's own steps. It leaves a fill to the plain code if any decision is
within 1e-9 bar of going the other way, if Newton's method needs a third step, if it takes a search
to tell whether bleeding would help, or if the gases aren't helium, oxygen and air, in that order.

The `fill` command uses the plain code, since a run takes about 0.2 ms, and nearly all of that goes
on starting the process. So does `refill`. If the bank is in the way, it tries each lower pressure in
turn, which adds about a millisecond at most.

- slow/load.stet times 20 million fills, and slow/runs.py times 2,000 runs of `fill`.
- slow/speed.stet checks that Newton's method is the faster in the first two ways, and slow/speed.sh
  in both of `bench`'s tables.
- slow/compare.stet compares the three ways on 200 million random fills.
- src/main.counts is a profile that the build uses. After a large change, take it again with
  `stet build --profile -- slow/profile.sh`.

## The model

The compressibility factor Z is interpolated in pressure and temperature from a table in
src/model.stet, with a term for the extra room that helium takes when it's mixed with the others.
It's tested to be within 0.6% of a virial equation at 27 °C, and within 1.3% at -23 °C. "Exact"
means exact under this model, whose own error is much larger than the solvers'.

## What's proved, and what's tested

The proofs take floating-point rounding into account. They're about the model above, and say nothing
of how near it is to real gases. They begin once the command line has been read, and end before
the answer is printed. src/rules.stet says what a fill has to do, src/refill_rules.stet what a refill
has to choose, and the lemmas are in src/proofs/.

Proved of all three ways to work out a fill, for every mix, pressure and temperature, before `--hot`
is looked at:
- **The solvers agree.** They accept the same fills, and their stops are within 0.01 bar.
- **The stops lead to the target.** Adding the right amounts of the listed gases, with nothing bled
  off, brings each of helium, oxygen and nitrogen to within 0.000015 bar of its target amount. Each
  stop but the last is within 0.008 bar of the pressure once its gas is in, and the last is the
  target pressure. So a fill that needs bleeding is refused.
- **A fill is accepted if the listed gases give the target exactly,** and it passes the rating's
  checks. Coming close isn't enough, so one gas can't be relied on to change a mix.
  The proof covers the fills that need at least 0.001 bar of each listed gas, apart from a gas that's
  no part of either mix. With one or two gases, it covers those where both mixes are blends of them.
- **No stop is below the current pressure** or the stop before it.
- **No stop is above the rating,** at the fill's temperature.
- **The target's gas fits within the rating at 15 °C,** to within 0.00001 bar, whether the fill is
  colder or warmer than that.
- **A fill is refused for its rating** exactly when the target is above it, or else when it's below
  15 °C and its gas wouldn't fit at 15 °C, to the same tolerance. Otherwise, a target below the
  current pressure is refused for bleeding. All three ways give the same reason for any refusal.
- **The gases are never blamed if a lower starting pressure would be accepted.**

Proved of `--hot`:
- **The hot pressure is right.** It's within 0.008 bar of the pressure that the target's gas has at
  the hot temperature. What an operator who stops there has once it cools is only tested.
- **It's never below the target, or above the rating.**
- **It's given just when the last gas raises the cool gauge by over 5 bar,** to within 0.0005 bar,
  in any fill or refill that's accepted. The choice of solver plays no part.
- **The solvers' hot pressures are within 0.01 bar,** and both are within the rating or neither is.
- **A fill or a refill is refused for the heat only if** its last gas is over that same 5 bar, and its
  hot pressure is above the rating.
- **The highest target is a limit.** It passes the rating's checks with its hot pressure within the
  rating, as does every lower target, and no higher one does. So none at or below it is refused for
  the rating or the heat, whatever is in the cylinder. Whether a refusal shows it is only tested.

Proved of a refill, where a start *works* if `fill` accepts it without `--hot`, and the bank can
reach its stops or the gases before the last come to under 0.01 bar:
- **It takes the first plan that works.** It bleeds only if no higher pressure works. It flushes
  only if no pressure does and the target is at least 20 bar, with the last listed gas that works.
  Neither the solver nor `--hot` plays a part.
- **Apart from the heat, it's refused only if no such plan works.** The reason is the first of these that applies: the
  target fails the rating's checks; there would be a plan without `--bank`; or whatever `fill` says
  from 0 bar.
- **Its stops are right ones for the start that it chose,** so they lead to the target, keep to the
  rating and agree between the solvers, as above. After a flush, that start is the flush gas alone.
  The one exception is a start at or above the bank's pressure, where it may leave out the gases
  before the last if they come to 0.0105 bar at most. Where that leads is only tested.
- **No stop raises the gauge past the bank's pressure,** apart from the last gas's. The bank rules
  out a start only if a gas that's needed would end above it, and the gases before the last come to
  0.01 bar, both to within 0.0005 bar. So it never changes a bleed that leaves less than that.
- Choosing the plan always ends, and never panics.

Also proved:
- `Fill.plain_stops` and `Fill.stops` always end, and never panic. Newton's method converges in at
  most six steps. This rests on bounds on the model's data, which the build checks at each of the 901
  temperatures, so new data that breaks them won't build.
- Without `--hot`, the highest target for a cold fill passes the rating's checks, as does every
  lower target, and no higher one does. There's none only if no target passes.
- `batch.each_outcome` reports once on each fill, in order. That's proved for `bench`'s use of it,
  up to the one-line helper that calls the caller back.
- `fill` and `refill` print only after they have worked out right steps for the fill that their
  options ask for, with the gases in the order given.
- `--add` allows any one to three gases unless one is a blend of the others, and allows no other list.
- A mix is made from three whole parts exactly when none is negative and they sum to 1000.

Only tested:
- Reading the command line, with its two readers compared on generated lines.
- `fill` uses the solver that was chosen, and prints every accepted fill, with the right number
  beside the right gas. For a refusal, it prints the right words, and the target to suggest.
- The same goes for `refill`'s lines, and `fill` points to `refill` just when that has a plan.
- An operator who stops at the hot pressure, with the gas that hot, has a cylinder that cools to
  within 0.01 bar of the target, with each gas within 0.015 bar of its amount.
- `--hot` changes only the last gas's line, and both solvers refuse alike. A refusal for the heat
  gives a target just when it's above the pressure at which gas would first be added.
- A last gas of exactly 5 bar keeps its ordinary line, and exactly 0.01 bar before the last gas counts
  against the bank.
- A flush leaves under 0.001 bar of the old gas, and keeps to the rating.
- The mix that skipping the flush would give, which is compared with a separate model.
- An operator who stops at the rounded pressures ends within 0.015 bar of each gas's target amount,
  in a refill too, or within 0.02 bar if a gas was left out for the bank. The proof is about each
  stop alone, and not about how their roundings add up.
- After each of those stops, the cylinder would be at most 0.01 bar above its rating at 15 °C. The
  proof is about the exact target, and leaves out the stops' rounding.
- Bleeding is blamed only where NOTES.md says, which is compared with a separate model on random
  fills of one, two and three gases.
- A cylinder that's already at its target is accepted.
- The three ways give exactly the same stops. It's proved only that they're within 0.01 bar.
- The model's accuracy.
- Newton's method is the faster. The gate tests that it takes at most three steps on a grid of
  gases and pressures. The times themselves need an optimized build, so they're checked in slow/.
