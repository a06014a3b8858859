// These tests run the real main on a simulated machine.
import tasks
import server/scenarios { CommandResult, run_command, start_command, write_file }
import ./samples { example, example_text, handout_of }

fn with_tool(scene: fn()) {
  scenarios.run(main, autostart: false, () => {
    write_file("z.rig", example_text("z-rig"))
    scene()
  })
}

test "a rig is read from a file or from standard input" with scenarios {
  with_tool(() => {
    expected = CommandResult { stdout: handout_of(example("z-rig")) }
    expect run_command("z.rig") == expected
    expect run_command("-", input: example_text("z-rig")) == expected
    expect run_command("--exact z.rig").stdout.contains("10000/271 kgf")
  })
}

test "a refused rig gets a reason and no handout" with scenarios {
  with_tool(() => {
    expect run_command("-", input: example_text("fools-tackle")) == CommandResult {
      exit_code: 1,
      stderr: "pulleys: the rig is refused: it would collapse. "
        + "With the hauler holding still, nothing keeps these in place: crate, runner.\n",
    }
  })
}

test "a description that can't be used exits with 2" with scenarios {
  with_tool(() => {
    write_file("typo.rig", "\nanchor tree 3 m")
    write_file("empty.rig", "")
    write_file("thousand.rig", example_text("z-rig", ["raise 1.000 m"]))
    write_file("latin1.rig", concat(["title cami", [u8(0xf3)], "n"]))
    (file, message) = each(
      ("typo.rig", "line 2: write: anchor NAME at 2 m"),
      ("empty.rig", "the rig has no load"),
      (
        "thousand.rig",
        "line 12: 1.000 isn't a number like 1200, 2.5 or 2,75, with at most two decimal places",
      ),
      ("latin1.rig", "save the rig as UTF-8 text"),
      ("x", "\"x\": no such file or folder"),
    )
    expect run_command(file) == CommandResult { exit_code: 2, stderr: "pulleys: {message}\n" }
  })
}

test "a belay on the line after a comment isn't lost at a line separator" with scenarios {
  with_tool(() => {
    input = example_text("z-rig") + "# The belay\u{2028}rope belay: tree, litter\n"
    expect run_command("-", input: input) == CommandResult {
      exit_code: 2,
      stderr: "pulleys: line 12: there's an unusual line break in this line. "
        + "End each line with LF or CR LF\n",
    }
  })
}

test "a title keeps its number" with scenarios {
  with_tool(() => {
    input = example_text("z-rig").replace("title Z-rig", "title Ejercicio #3")
    expect run_command("-", input: input).stdout.lines()[..2] == ["Ejercicio #3", "============"]
  })
}

test "a piggyback's haul ends when its grab reaches the progress capture" with scenarios {
  with_tool(() => {
    page = run_command("-", input: example_text("piggyback")).stdout
    expect page.contains("-\ngrab meets capture at 5 m.\nThat's after 2 m of lift and 8 m of rope")
  })
}

test "a slack rope holds nothing up, and a mistake in one exits with 2" with scenarios {
  with_tool(() => {
    (lines, exit_code, message) = each<(Text, u8, Text)>(
      (
        "block bag at 4 m\nslack tether: tree, bag",
        1,
        "the rig is refused: it would collapse. "
          + "With the hauler holding still, nothing keeps these in place: bag.",
      ),
      (
        "slack belay: litter, P1, prusik",
        2,
        "line 12: a slack rope can't list pulley P1. If it passes there, write tree",
      ),
      ("slack belay: litter, tree, crew", 2, "line 12: a slack rope can't list the hauler, crew"),
      ("slack main: tree, litter", 2, "line 12: there's already a rope named main"),
    )
    expect run_command("-", input: example_text("z-rig") + lines)
      == CommandResult { exit_code, stderr: "pulleys: {message}\n" }
  })
}

test "a capture that can't hold exits with 1, and a mistake in one with 2" with scenarios {
  with_tool(() => {
    (name, line, exit_code, message) = each<(Text, Text, u8, Text)>(
      (
        "block-and-tackle",
        "capture fall: crew, top2",
        1,
        "the rig is refused: hauling draws no rope in through the capture from crew.",
      ),
      (
        "fools-tackle",
        "capture fall: P3, P1",
        1,
        "the rig is refused: it would collapse. "
          + "With the hauler holding still, nothing keeps these in place: crate, runner.",
      ),
      (
        "fools-tackle",
        "anchor post at 90 m\nanchor truck at 90 m\nslack s: post, crate, truck\ncapture s: crate, truck",
        1,
        "the rig is refused: it would collapse. "
          + "With the hauler holding still, nothing keeps these in place: crate, runner.",
      ),
      (
        "z-rig",
        "capture main: P1, P2",
        2,
        "line 12: a capture sits at an anchor or a pulley on one, not at P2",
      ),
    )
    expect run_command("-", input: example_text(name) + line)
      == CommandResult { exit_code, stderr: "pulleys: {message}\n" }
  })
}

test "a 2:1 belay isn't shown all on one anchor" with scenarios {
  with_tool(() => {
    belay = """
      anchor post at 11 m
      anchor truck at 11 m
      slack belay: post, litter, truck
      capture belay: litter, truck
      """
    input = example_text("cliff").replace("capture main: prusik, P1", belay)
    expect run_command("-", input: input) == CommandResult {
      exit_code: 1,
      stderr: "pulleys: the rig is refused: slack rope belay passes litter on its way to the "
        + "capture, and holding on such rope isn't solved.\n",
    }
  })
}

test "a tail that runs in around a post isn't said to draw no rope" with scenarios {
  with_tool(() => {
    input = example_text("piggyback")
      .replace("tail: grab, capture", "tail: grab, post, capture\ncapture tail: post, capture")
    expect run_command("-", input: input) == CommandResult {
      exit_code: 1,
      stderr: "pulleys: the rig is refused: slack rope tail passes post on its way to the "
        + "capture, and holding on such rope isn't solved.\n",
    }
  })
}

test "a gap that leaves no room exits with 1, and a mistake in one with 2" with scenarios {
  with_tool(() => {
    (lines, exit_code, message) = each<(Text, u8, Text)>(
      (
        "gap 8 m",
        1,
        "the rig is refused: a gap of 8 m leaves no room to haul. "
          + "These parts start that near, or nearer: prusik and tree.",
      ),
      // Every other refusal comes first, even a capture's, which is the last of them.
      (
        "gap 8 m\ncapture main: P2, P1",
        1,
        "the rig is refused: hauling draws no rope in through the capture from P2.",
      ),
      ("gap 0 m", 2, "line 12: a gap has to be more than 0 m, not 0 m"),
    )
    expect run_command("-", input: example_text("z-rig") + lines)
      == CommandResult { exit_code, stderr: "pulleys: {message}\n" }
  })
}

test "a reader that goes away ends the tool with 141" with scenarios {
  with_tool(() => {
    process = start_command("z.rig")
    process.close_output()
    expect process.wait_for_exit(1m) == 141
  })
}

// Changes one byte of a valid rig, or cuts it off there.
test "a damaged description never hangs or panics" (position: u16, new_byte: u8?) {
  var input = copy example_text("compound-9").bytes
  index = Int(position) % input.size
  if new_byte is some(byte) { input[index] = byte } else { input.truncate(index) }
  _ = tasks.isolated(
    limits: tasks.Limits { cpu: :total(1s), memory: 1 << 28 },
    () => handout_of(rig_file.parse(input.utf8_lossy())).size catch _ { 0 },
  )
}
