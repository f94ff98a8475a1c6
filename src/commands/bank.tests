// How --bank changes a refill.
import server/scenarios
import /src/fill { Bar }
import /src/main { with_tool }
import /src/mix { air, oxygen }
import /src/samples { blend, heliox_10, nitrox_32, trimix_21_35 }
import /src/solvers { Solver }
import /src/tool { flush_with, job, low_bank, printed, refused, run, wrong_gases }

test "refill adds no gas but the last above the bank's pressure" with scenarios {
  with_tool(() => {
    expect run("refill", job(air, "80", trimix_21_35, "200"), "--bank 140") == printed([
      "1. Bleed down to 48.76 bar (-31.24)",
      "2. Add helium up to 121.61 bar (+72.85)",
      "3. Add oxygen up to 140.00 bar (+18.39)",
      "4. Add air up to 200.00 bar (+60.00)",
    ])

    // From here the oxygen's stop rounds to the bank's pressure, but is really above it.
    expect run("fill", job(air, "51.40", trimix_21_35, "200")).stdout
      .contains("Add oxygen up to 143.00 bar")
    expect run("refill", job(air, "51.40", trimix_21_35, "200"), "--bank 143").stdout
      .starts_with("1. Bleed down to 51.39 bar (-0.01)\n")

    expect run("refill", job(air, "30", oxygen, "200"), "--bank 150") == refused(low_bank)
    expect run("refill", job(air, "30", oxygen, "200"), "--bank 150 --add air")
      == refused(wrong_gases)
  })
}

test "refill flushes if that's the only way to keep within the bank's pressure" with scenarios {
  with_tool(() => {
    expect run("refill", job(nitrox_32, "60", trimix_21_35, "200"), "--bank 85") == printed([
      "1. Bleed down to 0.00 bar (-60.00)",
      "2. {flush_with("oxygen")}",
      "3. Add helium up to 66.71 bar (+66.71)",
      "4. Add oxygen up to 84.25 bar (+17.54)",
      "5. Add air up to 200.00 bar (+115.75)",
      "Skipping the flush would give o2=206,he=350,n2=444",
    ])
  })
}

test "refill may add a gas right up to the bank's pressure" with scenarios {
  with_tool(() => {
    for units in 2001..=23_200 by 997 {
      end = Bar.units(units)
      options = job(heliox_10, "10", heliox_10, "{end}")
      expect run("refill", options, "--bank {end}") == run("fill", options)
      expect run("refill", options, "--bank {end - 0.01}") == refused(low_bank)
    }
  })
}

test "a gas that isn't needed at all doesn't count against the bank" with scenarios {
  with_tool(() => {
    expect run("refill", job(trimix_21_35, "250", trimix_21_35, "200"), "--bank 150") == printed([
      "1. Bleed down to 200.00 bar (-50.00)",
      "2. Add no helium",
      "3. Add no oxygen",
      "4. Add no air",
    ])

    expect run("refill", job(air, "150", air, "200"), "--bank 20")
      == printed(["1. Add no helium", "2. Add no oxygen", "3. Add air up to 200.00 bar (+50.00)"])

    // Nor does under 0.01 bar of oxygen, but a little more than that does.
    lean = blend(0, 211)
    expect run("refill", job(lean, "199", lean, "200"), "--bank 150")
      == printed(["1. Add no helium", "2. Add no oxygen", "3. Add air up to 200.00 bar (+1.00)"])
    expect run("refill", job(lean, "185", lean, "200"), "--bank 150").stdout
      .starts_with("1. Bleed down to 149.")
  })
}

test "the bank doesn't change a job that needs only the compressor" with scenarios {
  solver = " --solver {each(Solver.all).name}"
  thinned = job(trimix_21_35, "180", blend(250, 210), "200") + solver
  with_tool(() => {
    for bank in ["", " --bank 100", " --bank 50"] {
      expect run("refill", thinned + bank) == printed([
        "1. Bleed down to 139.71 bar (-40.29)",
        "2. Add no helium",
        "3. Add no oxygen",
        "4. Add air up to 200.00 bar (+60.29)",
      ])
    }

    // This oxygen rounds up to 0.01 bar, so it's left out just if that's above the bank.
    rich = job(oxygen, "170", blend(0, 800), "210") + solver
    expect run("refill", rich).stdout.contains("3. Add oxygen up to 151.70 bar (+0.01)")
    expect run("refill", rich, "--bank 151.70") == run("refill", rich)
    for bank in ["120", "151.69"] {
      expect run("refill", rich, "--bank {bank}") == printed([
        "1. Bleed down to 151.69 bar (-18.31)",
        "2. Add no helium",
        "3. Add no oxygen",
        "4. Add air up to 210.00 bar (+58.31)",
      ])
    }
  })
}

test "exactly 0.01 bar before the last gas still counts against the bank" with scenarios {
  with_tool(() => {
    for gas in [heliox_10, oxygen] {
      for units in 2001..=23_200 by 499 {
        end = Bar.units(units)
        expect run("refill", job(gas, "{end - 0.01}", gas, "{end}"), "--bank 20")
          == refused(low_bank)
      }
    }
  })
}
