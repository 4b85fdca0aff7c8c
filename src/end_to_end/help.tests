// What --help says.
import server/scenarios { run_command }
import ../main { timing, with_tool }
import ../options { flags }

test "--help explains --sign" with scenarios {
  with_tool(() => {
    help = run_command("--help").stdout
    expect help.contains("--sign FLOORS[:CARS]") and help.contains("2-4:1,3")
  })
}

test "--help explains --out" with scenarios {
  with_tool(() => {
    help = run_command("--help").stdout
    expect help.contains("--out CARS") and help.contains("3,1")
  })
}

test "--help is given even if the populations are apart" with scenarios {
  with_tool(() => {
    help = run_command("--help")
    expect help.exit_code == 0 and help.stdout.starts_with("usage: elevator-stops")
    expect run_command("--cars 12 12 {timing} 4 --help 5") == help
  })
}

// Finding the populations among the words depends on this.
test "`flags` has just the options that --help shows with no value" with scenarios {
  with_tool(() => {
    help = run_command("--help").stdout
    usages = help.lines()
      .filter(line => line.starts_with("  --"))
      .map(line => "{line.trim().cut_text("  ").0}")
    expect usages.filter(usage => not usage.contains(" ")) == flags
  })
}
