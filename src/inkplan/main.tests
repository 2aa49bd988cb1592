// These tests run the real main on a simulated machine.
import random
import server/scenarios { CommandResult, run_command, start_command }
import ../model { Outcome }
import ../written { Written }

const harbor_bytes: [u8] = embed "../../examples/harbor.ink"

const harbor_plan = """
  1. screen white: underbase
  2. flash
  3. screen red: sun
  4. screen blue: sea
  5. extra screen red: boat
  4 screens, 1 flash

  """

const refused = "The design can't be printed, because its overlaps form a cycle:\n"

const harbor_cycle = """
    blue over red: sea prints over sun
    red over blue: boat prints over sea

  """

fn harbor() -> Text { harbor_bytes.utf8_lossy() }

fn with_tool(scene: fn()) {
  scenarios.run(main, autostart: false, files: [("harbor.ink", harbor())], scene)
}

test "a plan is printed from a file or from standard input" with scenarios {
  with_tool(() => {
    expect run_command("harbor.ink") == CommandResult { stdout: harbor_plan }
    expect run_command(each("", "-"), input: harbor()) == CommandResult { stdout: harbor_plan }
    expect run_command("", input: "") == CommandResult { stdout: "0 screens, 0 flashes\n" }
  })
}

test "a refusal shows the cycle, and why nothing was split" with scenarios {
  with_tool(() => {
    expect run_command("", input: harbor().replace(" splittable", "")) == CommandResult {
      exit_code: 1,
      stderr: "{refused}{harbor_cycle}No region in this cycle is marked as splittable.\n",
    }

    two_cycles = harbor() + "region buoy red\noverlap buoy over sea\n"
    expect run_command("", input: two_cycles) == CommandResult {
      exit_code: 1,
      stderr: "{refused}{harbor_cycle}Moving boat to an extra screen still leaves a cycle.\n",
    }

    expect run_command("", input: two_cycles.replace("sea blue", "sea blue splittable")).stderr
      .ends_with("Moving any one of sea, boat to an extra screen still leaves a cycle.\n")
  })
}

test "a second coat's refusal says that it needs a flash" with scenarios {
  with_tool(() => {
    input = harbor() + "region foam white\noverlap foam over underbase\n"
    expect run_command("", input: input).stderr
      .contains("  white over white: foam prints over underbase, and needs a flash in between\n")
  })
}

test "a name can't add a line to the plan or drive the terminal" with scenarios {
  with_tool(() => {
    input = "ink 'hot pink' opaque\n" + `region $'a\n2.\x1b' 'hot pink'`
    expect run_command("", input: input)
      == CommandResult { stdout: `1. screen "hot pink": "a\x0a2.\x1b"` + "\n1 screen, 0 flashes\n" }
  })
}

test "nor can a name in a complaint about the input" with scenarios {
  with_tool(() => {
    expect run_command("", input: `region sun $'a\nb\x1b[0m'`) == CommandResult {
      exit_code: 2,
      stderr: `inkplan: line 1: there's no ink named "a\x0ab\x1b[0m"` + "\n",
    }
  })
}

test "input that can't be read exits with 2" with scenarios {
  with_tool(() => {
    expect run_command("x")
      == CommandResult { exit_code: 2, stderr: "inkplan: \"x\": no such file or folder\n" }
    expect run_command("", input: "\nregion sun red")
      == CommandResult { exit_code: 2, stderr: "inkplan: line 2: there's no ink named \"red\"\n" }

    scenarios.write_file("latin1.ink", [u8(0xe9)])
    expect run_command("latin1.ink")
      == CommandResult { exit_code: 2, stderr: "inkplan: the design isn't UTF-8 text\n" }
  })
}

test "a reader that goes away ends the tool with 141" with scenarios {
  with_tool(() => {
    process = start_command("harbor.ink")
    process.close_output()
    expect process.wait_for_exit(1m) == 141
  })
}

fn check_command(drawn: Written) -> Outcome {
  answer = run_command("", input: drawn.text)
  noted = drawn.sketch.noted_plan() else {
    expect answer == CommandResult { exit_code: 1, stderr: drawn.refusal_text(answer.stderr) }
    return :refused
  }

  expect answer == CommandResult { stdout: drawn.plan_text(noted) }
  if noted.split is none { :whole } else { :split }
}

test "a drawn design goes from its text to its printed plan or cycle" (seed: u64) with scenarios {
  var rng = random.new(seed)
  drawn = written.draw(edit rng)
  with_tool(() => { _ = check_command(drawn) })
}

test "so do many designs with each outcome" with scenarios {
  set_time_limit(120s)
  with_tool(() => {
    var rng = random.new(3), counts = Map<Outcome, Int>()
    for _ in 0..500 { counts.increment(check_command(written.draw(edit rng))) }
    for outcome in Outcome.all { expect (counts.get(outcome) else 0) >= 50 }
  })
}
