// When the refill command bleeds, flushes or refuses.
import server/scenarios
import /src/main { with_tool }
import /src/mix { air, helium, nitrogen, oxygen }
import /src/samples { blend, heliox_10, nitrox_32, trimix_21_35 }
import /src/tool {
  flush_with, job, must_bleed, must_refill, over_rating, printed, refused, refused_above, rejected,
  run, wrong_gases,
}

test "refill prints just what fill does if the cylinder works as it is" with scenarios {
  options = job(air, each("0", "100.63"), trimix_21_35, "200") + each("", " --solver bisection")
  with_tool(() => {
    expect run("refill", options).exit_code == 0
    expect run("refill", options) == run("fill", options)
  })
}

test "refill bleeds to the highest pressure that works" with scenarios {
  with_tool(() => {
    expect run("refill", job(air, "150", trimix_21_35, "200")) == printed([
      "1. Bleed down to 100.63 bar (-49.37)",
      "2. Add helium up to 181.08 bar (+80.45)",
      "3. Add oxygen up to 199.99 bar (+18.91)",
      "4. Add air up to 200.00 bar (+0.01)",
    ])

    expect run("refill", job(air, "100.64", trimix_21_35, "200")).stdout
      .starts_with("1. Bleed down to 100.63 bar (-0.01)\n")

    // This one doesn't work from 0 bar.
    expect run("refill", job(nitrogen, "190", blend(0, 100), "200")) == printed([
      "1. Bleed down to 179.27 bar (-10.73)",
      "2. Add no helium",
      "3. Add oxygen up to 199.99 bar (+20.72)",
      "4. Add air up to 200.00 bar (+0.01)",
    ])
  })
}

test "refill flushes with the last listed gas that works, if bleeding won't do" with scenarios {
  with_tool(() => {
    expect run("refill", job(trimix_21_35, "80", nitrox_32, "230")) == printed([
      "1. Bleed down to 0.00 bar (-80.00)",
      "2. {flush_with("air")}",
      "3. Add no helium",
      "4. Add oxygen up to 30.33 bar (+30.33)",
      "5. Add air up to 230.00 bar (+199.67)",
      "Skipping the flush would give o2=320,he=2,n2=678",
    ])

    // The gauge already reads 0.
    expect run("refill", job(air, "0", heliox_10, "190")) == printed([
      "1. {flush_with("oxygen")}",
      "2. Add helium up to 169.65 bar (+169.65)",
      "3. Add oxygen up to 190.00 bar (+20.35)",
      "4. Add no air",
      "Skipping the flush would give o2=95,he=900,n2=5",
    ])

    // This is the lowest target that's flushed for.
    expect run("refill", job(air, "0.01", helium, "20"), "--add helium") == printed([
      "1. Bleed down to 0.00 bar (-0.01)",
      "2. {flush_with("helium")}",
      "3. Add helium up to 20.00 bar (+20.00)",
      "Skipping the flush would give o2=10,he=951,n2=39",
    ])

    expect run("refill", job(blend(1, 210), "50", air, "200")).stdout
      .ends_with("\nSkipping the flush would give air\n")
  })
}

test "refill flushes for a target of 20 bar, but not for less" with scenarios {
  with_tool(() => {
    expect run("refill", job(air, "5", oxygen, "20"), "--add oxygen") == printed([
      "1. Bleed down to 0.00 bar (-5.00)",
      "2. {flush_with("oxygen")}",
      "3. Add oxygen up to 20.00 bar (+20.00)",
      "Skipping the flush would give o2=962,n2=38",
    ])

    expect run("refill", job(air, "5", oxygen, "19.99"), "--add oxygen") == refused(must_bleed)
  })
}

test "refill checks the target against the rating first, but may bleed from above it"
    with scenarios {
  with_tool(() => {
    expect run("refill", job(air, "150", trimix_21_35, "232.01")) == refused(over_rating)
    expect run("refill", job(air, "150", trimix_21_35, "222.21", temperature: "5"))
      == refused_above("222.20")
    expect run("refill", job(air, "400", air, "232"), "--add air")
      == printed(["1. Bleed down to 232.00 bar (-168.00)", "2. Add no air"])
  })
}

test "a refill with no plan is refused as a fill from 0 bar would be" with scenarios {
  with_tool(() => {
    // From 250 bar, fill itself blames bleeding.
    expect run("refill", job(air, "250", trimix_21_35, "200"), "--add air") == refused(wrong_gases)
    expect run("refill", job(air, "50", oxygen, "19.99")) == refused(must_bleed)
    expect run("refill", job(air, "50", air, "200"), "--add air --add air")
      == rejected("--add takes up to three gases, none of them a blend of the others")
  })
}

test "fill points to refill just when that has a plan" with scenarios {
  with_tool(() => {
    for (options, gives_steps) in [
      (job(air, "150", trimix_21_35, "200"), true),
      (job(air, "250", air, "200"), true),
      (job(air, "50", oxygen, "20"), true),
      (job(air, "50", oxygen, "19.99"), false),
      (job(air, "250", trimix_21_35, "200") + " --add air", false),
    ] {
      expect (run("refill", options).exit_code == 0) == gives_steps
      expect run("fill", options) == refused(if gives_steps { must_refill } else { must_bleed })
    }
  })
}
