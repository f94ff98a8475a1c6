// Which options and values the commands take.
import server/scenarios { run_command }
import /src/main { with_tool }
import /src/mix { air }
import /src/samples { nitrox_32, trimix_21_35 }
import /src/tool { job, over_rating, printed, refused, rejected, run }

test "a wrong option is rejected" with scenarios {
  with_tool(() => {
    expect run("fill", job(air, "-1", trimix_21_35, "200"))
      == rejected("--pressure: must be from 0 to 400")
    expect run("fill", job(air, "0", trimix_21_35, "400.01"))
      == rejected("--target-pressure: must be from 0 to 400")
    expect run("fill", job(air, "nan", trimix_21_35, "200"))
      == rejected("--pressure has to be a number with at most 2 decimal places")
    expect run("fill", job(air, "0", trimix_21_35, "200", temperature: "70.1"))
      == rejected("--temperature: must be from -20 to 70")
    expect run("fill", job(air, "0", trimix_21_35, "200"), "--rating 300")
      == rejected("--rating was given twice")
  })
}

test "a mix whose parts don't sum to 1000 is rejected" with scenarios {
  must_be = "must be air, helium, oxygen, nitrogen, or whole parts that sum to 1000,"
    + " as in o2=210,he=350,n2=440"
  options = job(air, "0", trimix_21_35, "200")
  with_tool(() => {
    expect run("fill", options, "--add o2=21,n2=79") == rejected("--add {must_be}")
    expect run("fill", options.replace("n2=440", "n2=439")) == rejected("--target-mix {must_be}")
  })
}

test "gases are rejected if one is a blend of the others" with scenarios {
  blended = rejected("--add takes up to three gases, none of them a blend of the others")
  with_tool(() => {
    expect run("fill", job(air, "0", trimix_21_35, "200"), "--add air --add air") == blended
    expect run("fill", job(air, "0", nitrox_32, "200"), "--add oxygen --add {nitrox_32} --add air")
      == blended
  })
}

test "a rating is from 0 to 400 bar, like any other pressure" with scenarios {
  top_off = "fill --mix air --pressure 0 --target-mix air --target-pressure 300 --temperature 20"
  rating = each("--rating ", "--rating=")  // Each of these goes to a different reader.
  with_tool(() => {
    // A cylinder that's stamped 3000 psi may hold only 207 bar.
    for wrong in ["3000", "400.01", "-0.01"] {
      expect run_command("{top_off} {rating}{wrong}") == rejected("--rating: must be from 0 to 400")
    }

    expect run_command("{top_off} {rating}400 --add air")
      == printed(["1. Add air up to 300.00 bar (+300.00)"])
    expect run_command("{top_off} {rating}0") == refused(over_rating)
  })
}

test "only refill takes a bank, from 20 to 400 bar" with scenarios {
  options = job(air, "50", air, "200")
  with_tool(() => {
    for wrong in ["19.99", "400.01", "-20"] {
      expect run("refill", options, "--bank {wrong}") == rejected("--bank: must be from 20 to 400")
    }

    expect run("refill", options, "--bank 100.001")
      == rejected("--bank has to be a number with at most 2 decimal places")
    expect run("refill", options, "--bank 100 --bank 200") == rejected("--bank was given twice")
    expect run("refill", "--bank 400", options) == run("fill", options)
    expect run("fill", options, "--bank 200") == rejected("unknown option --bank")
  })
}

test "--hot is a temperature, and no lower than --temperature" with scenarios {
  (command, options) = (each("fill", "refill"), job(air, "10", trimix_21_35, "200"))
  with_tool(() => {
    expect run(command, options, "--hot 19.9") == rejected("--hot can't be below --temperature")
    expect run(command, options, "--hot 70.1") == rejected("--hot: must be from -20 to 70")
    expect run(command, options, "--hot 45.05")
      == rejected("--hot has to be a number with at most 1 decimal places")
    expect run(command, options, "--hot 45 --hot 45") == rejected("--hot was given twice")
  })
}
