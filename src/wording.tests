import random
import ./samples { random_mix, random_standard_fill }
import ./solvers { Solver }
import ./supply { Supply }

// Reads each line back as an operator would.
fn expect_lines_give(output: Str, request: Fill, stops: [Bar; 3]) {
  lines = output.lines()
  expect lines.size == 3 - request.supply.spares
  var gauge: Bar = request.current.pressure
  for at, line in lines {
    corner = request.supply.spares + at
    words = line.words().list()
    expect words[0] == "{at + 1}."
    match words[1..] {
      ["Add", "no", gas] => expect mix.parse(gas) == request.supply.corners[corner]
      ["Add", gas, "up", "to", reading, "bar", rise] => {
        stop = Bar.read(reading) else panic("a stop is a number")
        expect mix.parse(gas) == request.supply.corners[corner]
        expect stop > gauge and rise == "(+{stop - gauge})"
        gauge = stop
      }
      else => panic("a line has one of two forms")
    }

    expect gauge == stops[corner]
  }
}

test "the lines that fill prints give its stops, each with its own gas" {
  var rng = random.new(each(0..2)), checked = [0; 3]
  for _ in 0..8000 {
    drawn = random_standard_fill(edit rng)
    var gases = [drawn.target.mix, random_mix(edit rng), random_mix(edit rng)].first_items(
      1 + rng.below(3)
    ).map(gas => gas)
    rng.shuffle(edit gases)
    request = if rng.below(2) == 0 {
      drawn
    } else {
      Fill { ..drawn, supply: Supply.of(gases) else continue }
    }

    stops = request.plain_stops(Solver.all[rng.below(2)]) catch _ { continue }
    expect_lines_give(fill_instructions(request, stops, :ordinary), request, stops)
    checked[request.supply.spares] += 1
  }

  expect checked.all(count => count > 50)
}
