// What the fill command prints, and why it refuses.
import server/scenarios
import /src/main { with_tool }
import /src/mix { air, nitrogen }
import /src/samples { blend, nitrox_32, trimix_21_35 }
import /src/solvers { Solver }
import /src/tool {
  job, must_refill, over_rating, printed, refused, refused_above, run, wrong_gases,
}

test "fill prints the stops in order" with scenarios {
  with_tool(() => {
    expect run("fill", job(air, "0", trimix_21_35, "200")) == printed([
      "1. Add helium up to 66.73 bar (+66.73)",
      "2. Add oxygen up to 85.37 bar (+18.64)",
      "3. Add air up to 200.00 bar (+114.63)",
    ])

    // The first stop is very near 66.725, so the solvers round it differently.
    expect run("fill", job(air, "0", trimix_21_35, "200"), "--solver bisection") == printed([
      "1. Add helium up to 66.72 bar (+66.72)",
      "2. Add oxygen up to 85.37 bar (+18.65)",
      "3. Add air up to 200.00 bar (+114.63)",
    ])

    cold = job(air, "0", trimix_21_35, "200", temperature: "-5")
    expect run("fill", cold, "--add oxygen --add helium --add air") == printed([
      "1. Add oxygen up to 16.91 bar (+16.91)",
      "2. Add helium up to 86.15 bar (+69.24)",
      "3. Add air up to 200.00 bar (+113.85)",
    ])
  })
}

test "fill takes the gases in the order given, from options that are joined to their values"
    with scenarios {
  options = job(trimix_21_35, "40", blend(450, 180), "210", temperature: "12.5")
    + " --add oxygen --add helium --add air --solver bisection"
  joined = options.words().list().chunks(2).map(pair => pair.join("=")).join(" ")
  with_tool(() => {
    expect run("fill", joined) == printed([
      "1. Add oxygen up to 51.60 bar (+11.60)",
      "2. Add helium up to 131.89 bar (+80.29)",
      "3. Add air up to 210.00 bar (+78.11)",
    ])
  })
}

test "fill has a line for each listed gas, and no others" with scenarios {
  top_off = job(air, "50.5", air, "300", rating: "300")
  with_tool(() => {
    expect run("fill", top_off)
      == printed(["1. Add no helium", "2. Add no oxygen", "3. Add air up to 300.00 bar (+249.50)"])
    expect run("fill", top_off, "--add air") == printed(["1. Add air up to 300.00 bar (+249.50)"])
  })
}

test "a station can blend from banked gases that are much alike" with scenarios {
  banks = "--add o2=180,he=450,n2=370 --add {trimix_21_35} --add air"
  with_tool(() => {
    expect run("fill", job(air, "0", blend(300, 200), "180"), banks) == printed([
      "1. Add o2=180,he=450,n2=370 up to 57.63 bar (+57.63)",
      "2. Add o2=210,he=350,n2=440 up to 136.15 bar (+78.52)",
      "3. Add air up to 180.00 bar (+43.85)",
    ])
  })
}

test "a refused fill prints a reason and no stops" with scenarios {
  with_tool(() => {
    expect run("fill", job(air, "0", trimix_21_35, "232.01")) == refused(over_rating)
    expect run("fill", job(air, "0", nitrox_32, "232.01")) == refused(over_rating)
    expect run("fill", job(air, "150", trimix_21_35, "200")) == refused(must_refill)
    expect run("fill", job(air, "0", trimix_21_35, "200"), "--add air") == refused(wrong_gases)
  })
}

test "a cold fill is refused if it would pass the rating at 15 C" with scenarios {
  solver = "--solver {each(Solver.all).name}"
  with_tool(() => {
    expect run("fill", job(air, "50", air, "232", temperature: "-20"), solver)
      == refused_above("189.17")
    expect run("fill", job(air, "50", air, "189.18", temperature: "-20"), solver)
      == refused_above("189.17")
    expect run("fill", job(air, "50", air, "189.17", temperature: "-20"), "{solver} --add air")
      == printed(["1. Add air up to 189.17 bar (+139.17)"])
    expect run("fill", job(air, "50", air, "219.8", temperature: "5"), "{solver} --add air")
      == printed(["1. Add air up to 219.80 bar (+169.80)"])
    expect run("fill", job(air, "50", air, "232", temperature: "15"), "{solver} --add air")
      == printed(["1. Add air up to 232.00 bar (+182.00)"])
  })
}

test "the refusal for 15 C comes after that for a target above the rating, and before any other"
    with scenarios {
  with_tool(() => {
    expect run("fill", job(air, "0", trimix_21_35, "232.01", temperature: "5"))
      == refused(over_rating)
    expect run("fill", job(air, "150", trimix_21_35, "222.21", temperature: "5"))
      == refused_above("222.20")
    expect run("fill", job(air, "230", trimix_21_35, "222.21", temperature: "5"))
      == refused_above("222.20")
    expect run("fill", job(air, "0", trimix_21_35, "222.21", temperature: "5"), "--add air")
      == refused_above("222.20")
  })
}

test "bleeding is blamed if a lower pressure would do, and otherwise the gases" with scenarios {
  lean = blend(0, 100)
  (bleed, choose) = (refused(must_refill), refused(wrong_gases))
  with_tool(() => {
    expect run("fill", job(nitrogen, "150", lean, "200")).exit_code == 0
    expect run("fill", job(nitrogen, "190", lean, "200")) == bleed
    expect run("fill", job(nitrogen, "190", lean, "200"), "--add oxygen --add air") == bleed
    expect run("fill", job(nitrogen, "50", lean, "200")) == choose

    // Oxygen alone would need a starting pressure that's between two hundredths.
    expect run("fill", job(nitrogen, "190", lean, "200"), "--add oxygen") == choose
    expect run("fill", job(air, "100", nitrox_32, "115"), "--add oxygen") == choose
  })
}
