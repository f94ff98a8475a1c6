# topoff

Works out the gauge pressures at which to stop when blending helium, oxygen and nitrogen, allowing
for the compressibility of real gases. It has two solvers, bisection and Newton's method.

**Analyze every fill before it's breathed.** The model's data hasn't been checked against a
reference yet (see NOTES.md).

## Running it

    stet release -o out/topoff

To fill an empty cylinder with trimix 21/35:

    $ out/topoff fill --mix air --pressure 0 --rating 232 --temperature 20 \
        --target-mix o2=210,he=350,n2=440 --target-pressure 200
    1. Add helium up to 66.73 bar (+66.73)
    2. Add oxygen up to 85.37 bar (+18.64)
    3. Add air up to 200.00 bar (+114.63)

- A mix is `air`, `helium`, `oxygen`, `nitrogen`, or whole parts per thousand that sum to 1000.
- Pressures are gauge bar, from 0 to 400. The temperature is from -20 to 70 °C, and is the gas's own
  whenever the gauge is read, so let the cylinder cool before each stop.
- `--add MIX`, up to three times, gives the gases and their order. The default is helium, oxygen, air.
- `--solver bisection` uses bisection in place of Newton's method.
- It exits with 1 if the fill is refused, and with 2 for a wrong option.

`out/topoff bench` times both solvers over about 900 typical fills, each from its request to its
stops, in the quickest of the ways below.

## Speed

There are three ways to work out a fill, which give the same answers. These are their best times
for a typical fill, on one core of a machine with AVX-512.

| Function | Newton | Bisection | How it works |
|-|-|-|-|
| `Fill.plain_stops` | 155 ns | 360 ns | The plain code, which the proof of agreement is about |
| `Fill.stops` | 79 ns | 150 ns | An estimate, with rearranged arithmetic (src/estimate.stet) |
| `batch.each_outcome` | 14 ns | 20 ns | The same estimate, for 32 fills at a time |

The estimate takes each solver's own steps. It leaves a fill to the plain code if any decision is
within 1e-9 bar of going the other way, if Newton's method needs a third step, or if the gases
aren't helium, oxygen and air, in that order.

The `fill` command uses the plain code, since a run takes about 0.2 ms, and nearly all of that goes
on starting the process.

- slow/load.stet times 20 million fills, and slow/runs.py times 2,000 runs of `fill`.
- slow/compare.stet compares the three ways on 200 million random fills.
- src/main.counts is a profile that the build uses. After a large change, take it again with
  `stet build --profile -- sh -c 'slow/runs.py tmp/main; tmp/main bench'`.

## The model

The compressibility factor Z is interpolated in pressure and temperature from a table in
src/model.stet, with a term for the extra room that helium takes when it's mixed with the others.
It's tested to be within 0.6% of a virial equation at 27 °C, and within 1.3% at -23 °C. "Exact"
means exact under this model, whose own error is much larger than the solvers'.

## What's proved, and what's tested

Proved of the `fill` command's stops, with floating-point rounding taken into account:
- On every fill that both solvers answer, their stops are within 0.01 bar of each other.
- No stop is below the current pressure or the stop before it, and the last is the target pressure.
- No stop is above the rating, and a fill is refused for its rating exactly when the target is above it.

The last two are proved of `Fill.stops` as well, which checks an estimate's order before it uses it.
It's also proved that a mix is made from three whole parts exactly when none is negative and they
sum to 1000.

The plain code checks on every fill, with a panic if it fails, that Z stays within the bounds that
the proof of agreement needs, and that Newton's method converges. Tests try both on a full cylinder
of every mix, at -20 and 70 °C.

Only tested:
- `Fill.stops` and `batch.each_outcome` give the plain code's answers, and so their solvers agree too.
- Following the stops gives the target mix. A simulated operator who follows them on random fills
  ends within 0.015 bar of each gas's target amount.
- A fill that needs bleeding is refused, and a possible one isn't. It's proved only that the plain
  code plans no negative amount of any gas.
- The model's accuracy, reading the command line, and printing the stops.
- Newton's method is the faster, which slow/speed.sh checks on an optimized build.
