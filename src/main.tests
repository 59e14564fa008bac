// These tests run the real main on a simulated machine.
import server/scenarios { CommandResult, check_all_or_nothing, read_file, run_command, write_file }

const card = `
  param thickness = 0.5
  allowance fold = thickness
  panel front { width: 40 allow fold, height: 30 }
  flap lid { width: 40 allow fold, height: 10 }
  crease front.top to lid.bottom
  `

const card_drawing = `
  <svg xmlns="http://www.w3.org/2000/svg" width="50.5mm" height="50mm" viewBox="0 0 50.5 50">
    <g id="creases" fill="none" stroke="#0000ff" stroke-width="0.25" stroke-dasharray="2 1">
      <path d="M 45.5 15 L 5 15"/>
    </g>
    <g id="cuts" fill="none" stroke="#ff0000" stroke-width="0.25">
      <path d="M 5 45 L 5 5 L 45.5 5 L 45.5 45 Z"/>
    </g>
  </svg>

  `

fn with_carton(source: Str, scene: fn()) {
  scenarios.run(main, autostart: false, files: [("box", source), ("old.svg", "old")], scene)
}

test "the drawing is printed, or saved" with scenarios {
  with_carton(card, () => {
    expect run_command("box") == CommandResult { stdout: card_drawing }
    expect run_command("box -o old.svg") == CommandResult {}
    expect read_file("old.svg") == card_drawing
  })
}

test "a file from Windows gives the same drawing" with scenarios {
  with_carton(byte_order_mark + card.replace("\n", "\r\n"), () => {
    expect run_command("box") == CommandResult { stdout: card_drawing }
  })
}

test "a comment doesn't hide the crease below it, if its line ends with a lone CR" with scenarios {
  ring = `
    panel a { width: 10, height: 10 } panel b { width: 10, height: 10 }
    panel c { width: 10, height: 10 } panel d { width: 10, height: 10 }
    crease a.right to b.left  crease b.top to c.bottom  crease c.left to d.right
    # Close the ring.
    crease d.bottom to a.top
    `
  with_carton(ring.replace("\n", "\r"), () => {
    (creases, cuts) = run_command("box").stdout.cut_text(`id="cuts"`)
    expect creases.count("<path") == 4
    expect cuts is some(paths) and paths.contains(`"M 5 25 L 5 5 L 25 5 L 25 25 Z"`)
  })
}

test "an error gives the right line, if lines end with a lone CR" with scenarios {
  with_carton("let a = 1\rlet b = c\r", () => {
    stderr = "box:2:9: error: no value named 'c' is declared before this\n"
      + "  | let b = c\n  |         ^\n"
    expect run_command("box") == CommandResult { exit_code: 1, stderr }
  })
}

test "a byte order mark doesn't count as a column" with scenarios {
  with_carton("{byte_order_mark}let a = b", () => {
    expect run_command("box").stderr.starts_with("box:1:9: error: ")
  })
}

test "an error gives the code of a no-break space" with scenarios {
  with_carton("panel a \{\u{a0}width: 10, height: 10 }\n", () => {
    stderr = "box:1:10: error: expected a property or '}', but found '\u{a0}' (U+00A0)\n"
      + "  | panel a \{\u{a0}width: 10, height: 10 }\n  |          ^\n"
    expect run_command("box") == CommandResult { exit_code: 1, stderr }
  })
}

test "a mismatch stops the drawing, and names both declarations" with scenarios {
  stderr = `
    box:5:1: error: this crease joins edges of different lengths, 40.5 mm and 40 mm
      | crease front.top to lid.bottom
      | ^
    box:3:1: note: front.top is 40.5 mm: width 40 + fold 0.5
      | panel front { width: 40 allow fold, height: 30 }
      | ^
    box:4:1: note: lid.bottom is 40 mm: width 40 with no allowance
      | flap lid { width: 40, height: 10 }
      | ^

    `
  with_carton(card.replace(" allow fold, height: 10", ", height: 10"), () => {
    expect run_command("box") == CommandResult { exit_code: 1, stderr }
    expect run_command("box -o old.svg") == CommandResult { exit_code: 1, stderr }
    expect read_file("old.svg") == "old"
  })
}

test "an overlap stops the drawing, and names both declarations" with scenarios {
  more = "\n  flap tab \{ width: 40.5, height: 5 } crease tab.top to front.top"
  stderr = `
    box:6:3: error: flap 'tab' overlaps flap 'lid' when the carton is laid flat
      |   flap tab { width: 40.5, height: 5 } crease tab.top to front.top
      |   ^
    box:4:1: note: flap 'lid' is declared here
      | flap lid { width: 40 allow fold, height: 10 }
      | ^

    `
  with_carton(card + more, () => {
    expect run_command("box -o new.svg") == CommandResult { exit_code: 1, stderr }
    expect read_file("new.svg") is none
  })
}

test "--set makes another box of the family" with scenarios {
  source = card
    .replace("front \{ width: 40", "front \{ width: half * 2")
    .replace("40 allow", "length allow")
  with_carton("param length = 40 let half = length / 2\n" + source, () => {
    expect run_command("box") == CommandResult { stdout: card_drawing }
    expect run_command("box --set length=60.25 -s thickness=2")
      == CommandResult { stdout: card_drawing.replace("50.5", "72.25").replace("45.5", "67.25") }

    refused = run_command("box --set thickness=-1")
    expect refused.exit_code == 1
      and refused.stderr.starts_with("box:2:19: error: the thickness is -1")
  })
}

test "a bad --set is refused" with scenarios {
  (arguments, message) = each(
    ("-s thikness=1", "'thikness' isn't a parameter; the file has thickness"),
    ("-s fold=1", "'fold' isn't a parameter; the file has thickness"),
    ("-s thickness=1 -s thickness=2", "'thickness' is set twice"),
    ("-s thickness", "expected a name and a number, as in width=52.5, but got 'thickness'"),
    ("-s thickness=1,5", "expected a name and a number, as in width=52.5, but got 'thickness=1,5'"),
  )
  with_carton(card, () => {
    expect run_command("box {arguments}")
      == CommandResult { exit_code: 2, stderr: "carton: --set: {message}\n" }
  })
}

test "--set can't replace a value that follows from others" with scenarios {
  with_carton(card.replace("param", "let"), () => {
    stderr = "carton: --set: 'thickness' isn't a parameter; the file has none\n"
    expect run_command("box -s thickness=1") == CommandResult { exit_code: 2, stderr }
  })
}

test "trouble with files has its own exit codes" with scenarios {
  with_carton(card, () => {
    expect run_command("x")
      == CommandResult { exit_code: 2, stderr: "carton: \"x\": no such file or folder\n" }
    expect run_command("box -o ./box") == CommandResult {
      exit_code: 2,
      stderr: "carton: --out would overwrite the carton's own file\n",
    }

    expect read_file("box") == card
    expect run_command("box -o nowhere/a.svg").exit_code == 3
    expect run_command("").exit_code == 2

    write_file("binary", [u8(0xff)])
    expect run_command("binary").exit_code == 2
  })
}

test "whatever fails, the saved drawing is the old one or the whole new one" with scenarios {
  with_carton(card, () => check_all_or_nothing("box -o old.svg"))
}
