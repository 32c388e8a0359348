// What the command prints for a mistake. Each stage's own tests have more kinds of mistake.
import server/scenarios { CommandResult, run_command, write_file }
import ../main { undefined_category, with_tool }

test "an undefined category stops the run with the offending line" with scenarios {
  message = "3: category 'ligthing' isn't defined\n  3 | load ligthing 5 kVA on A\n"
  options = each("", "--kva")
  with_tool(() => {
    expect run_command("{options} typo") == CommandResult { exit_code: 1, stderr: "typo:{message}" }
    expect run_command(options, input: undefined_category)
      == CommandResult { exit_code: 1, stderr: "<stdin>:{message}" }
  })
}

test "a panel that contains itself stops the run with the offending line" with scenarios {
  input = "panel Main \{ feed Sub }\npanel Sub \{\n  feed Main\n}\n"
  with_tool(() => {
    expect run_command("", input: input) == CommandResult {
      exit_code: 1,
      stderr: "<stdin>:3: panel 'Main' contains itself: Main > Sub > Main\n  3 | feed Main\n",
    }
  })
}

test "a cycle may pass through a panel that's written in place" with scenarios {
  input = """
    panel Main \{ feed Riser }
    panel Riser \{
      panel Flat \{
        feed Main
      }
    }
    """
  with_tool(() => {
    expect run_command("", input: input) == CommandResult {
      exit_code: 1,
      stderr: "<stdin>:4: panel 'Main' contains itself: Main > Riser > Flat > Main\n"
        + "  4 | feed Main\n",
    }
  })
}

test "a second feeder to a panel stops the run, and both lines are named" with scenarios {
  input = """
    category heat at 100%
    panel East \{ feed Kitchen }
    panel West \{ feed Kitchen }
    panel Kitchen \{ load heat 9 kVA on A B C }
    """
  with_tool(() => {
    write_file("shop.panels", input)
    expect run_command("shop.panels") == CommandResult {
      exit_code: 1,
      stderr: "shop.panels:3: panel 'Kitchen' already has a feeder, on line 2\n"
        + "  3 | panel West \{ feed Kitchen }\n",
    }
  })
}

test "a percentage without its sign stops the run" with scenarios {
  input = """
    category lighting \{
      first 3 kVA at 100%
      rest at 35
    }
    panel Main \{ load lighting 5 kVA on A }
    """
  with_tool(() => {
    expect run_command("", input: input) == CommandResult {
      exit_code: 1,
      stderr: "<stdin>:3: expected a percentage, such as 35%, but found a plain number\n"
        + "  3 | rest at 35\n",
    }
  })
}

test "a point that may separate thousands of VA stops the run" with scenarios {
  input = """
    supply Main at 400/230 V
    category heat at 100%
    panel Main \{
      rating 16 A
      load heat 7.500 VA on A
    }
    """
  options = each("--amps", "", "--kva")
  with_tool(() => {
    expect run_command(options, input: input) == CommandResult {
      exit_code: 1,
      stderr: "<stdin>:5: '7.500 VA' could mean two things: write 7500 VA if the point separates "
        + "thousands, or 7.5000 VA if it's a decimal point\n  5 | load heat 7.500 VA on A\n",
    }
  })
}

test "a wrong supply stops the run, whatever the options" with scenarios {
  transformer = """
    supply Main at 480/277 V
    supply Sub at 208/120 V
    category heat at 100%
    panel Main \{ feed Sub }
    panel Sub \{ load heat 2 kVA on A }
    """
  far_apart = """
    category heat at 100%
    panel Main \{ load heat 2 kVA on A }
    supply Main at 480/120 V
    """
  options = each("", "--amps", "--kva")
  with_tool(() => {
    expect run_command(options, input: transformer) == CommandResult {
      exit_code: 1,
      stderr: "<stdin>:2: panel 'Sub' can't have a supply, since another panel feeds it, "
        + "on line 4\n  2 | supply Sub at 208/120 V\n",
    }

    expect run_command(options, input: far_apart) == CommandResult {
      exit_code: 1,
      stderr: "<stdin>:3: the higher voltage has to be from 1.7 to 2 times the lower\n"
        + "  3 | supply Main at 480/120 V\n",
    }
  })
}

test "--amps needs a supply, even if the file has none" with scenarios {
  with_tool(() => {
    expect run_command("--amps flats") == CommandResult {
      exit_code: 1,
      stderr: "flats:11: panel 'Main' has no supply, and no panel feeds it\n  11 | panel Main \{\n",
    }
  })
}
