// The quick reader of a fill has to agree with std/cli.
import random
import system { FakeEnv }
import server/scenarios { run_command }
import ./main { with_tool }
import ./mix { air }
import ./samples { nitrox_32, pick, random_mix, trimix_21_35 }
import ./tool { job, run }

const usual_options = [
  ("--mix", "air"),
  ("--pressure", "10"),
  ("--target-mix", "{trimix_21_35}"),
  ("--target-pressure", "200"),
  ("--rating", "232"),
  ("--temperature", "20"),
  ("--solver", "bisection"),
]

const odd_values = [
  "0", "-0", "+5", "-5", ".5", "-.5", "5.", "20.500", "20.55", "20.555", "1e2", "-1e1", "400",
  "400.01", "70.1", "99999999999999999999", "0x10", "nan", "-", "--", "--help", "-h", "oxygen",
  "Air", "he=1000", "o2=21,n2=79", "newton", "Newton",
]

test "the usual form of a fill is read without std/cli" {
  words: [Setting] = [
    "fill", "--mix", "air", "--pressure", "10.5", "--target-mix", "o2=320,n2=680",
    "--target-pressure", "200", "--rating", "232", "--temperature", "-5",
    "--add", "oxygen", "--add", "air", "--solver", "bisection", "--hot", "30",
  ]
  expect read_usual_fill(words)
    == cli.parse<FillOptions>("topoff", words[1..].map(word => word[..]))
  expect read_usual_fill(words[..words.size - 1]) is none
  expect read_usual_fill([]) is none
}

// An option that's joined to its value isn't in the usual form, so std/cli reads that whole line.
fn expect_read_alike(options: Str) {
  expect run_command("fill --add helium {options} --add oxygen --add air")
    == run_command("fill --add=helium {options} --add oxygen --add air")
}

test "both readers treat any value alike, and a missing or repeated option" with scenarios {
  changed = each(0..usual_options.size)
  (name, usual) = usual_options[changed]
  others = usual_options
    .filter(option => option.0 != name)
    .map(((key, value)) => "{key} {value}")
    .join(" ")
  with_tool(() => {
    for value in odd_values { expect_read_alike("{name} {value} {others}") }
    expect_read_alike(others)
    expect_read_alike("{others} {name} {usual}")
    expect_read_alike("{name} {usual} {others} {name} {usual}")
    expect_read_alike("{name} {usual} {others} --unknown 1")
  })
}

test "both readers treat any value of --hot alike" with scenarios {
  others = job(air, "10", trimix_21_35, "200", temperature: each("-5", "20"))
  with_tool(() => {
    for value in odd_values { expect_read_alike("--hot {value} {others}") }
  })
}

test "both readers give the same fill, for any number of gases" with scenarios {
  gases = ["oxygen", "air", "helium", "nitrogen"][..each(0..=4)].map(gas => " --add {gas}").join("")
  solver = each("", " --solver newton", " --solver bisection")
  options = job(air, "10", nitrox_32, "200") + gases + solver
  with_tool(() => {
    expect run("fill", options) == run("fill", options.replace("--mix air", "--mix=air"))
  })
}

fn random_value(edit rng: random.Rng, option: Str) -> Text {
  match option {
    "--mix" | "--target-mix" | "--add" => "{random_mix(edit rng)}"
    "--solver" => pick(edit rng, ["newton", "bisection"])
    "--temperature" | "--hot" => "{Celsius.units(rng.below(921) - 210)}"
    else => "{Bar.units(rng.below(40_601) - 300)}"
  }
}

// Puts a character in, takes one out, or does both.
fn mistyped(edit rng: random.Rng, word: Str) -> Text {
  at = rng.below(word.size + 1)
  typed = pick(edit rng, ["", "", "0", "5", ".", ",", "-", "+", "=", "_", " ", "e", "A", "é"])
  "{word[..at]}{typed}{word[min(at + rng.below(2), word.size)..]}"
}

// The options come in any order, with up to five gases. Some lines lack an option, repeat one, or
// have a slip in one word.
fn random_fill_line(edit rng: random.Rng) -> List<Text> {
  var options = usual_options.map(option => option.0)
  if rng.below(2) == 0 { options.push("--hot") }
  if rng.below(4) == 0 { options.remove(rng.below(options.size)) }
  if rng.below(8) == 0 { options.push(options[rng.below(options.size)]) }
  options.grow_by(rng.below(6), "--add")
  rng.shuffle(edit options)

  var words: List<Text> = ["fill"]
  for option in options {
    words.push(option)
    words.push(random_value(edit rng, option))
  }

  if rng.below(2) == 0 {
    at = rng.below(words.size)
    words[at] = mistyped(edit rng, words[at])
  }

  words
}

test "whatever the quick reader takes, std/cli reads as the same options" (seed: Int)
    with Env = FakeEnv { trusts_arguments: true } {
  var rng = random.new(seed), taken_by_gas_count = [0; 6]
  for _ in 0..600 {
    Env.arguments = random_fill_line(edit rng)
    options = read_usual_fill(Env.args()) else continue
    expect read_any_command() == :fill(options)
    taken_by_gas_count[options.add.size] += 1
  }

  expect taken_by_gas_count.all(taken => taken > 0)
}
