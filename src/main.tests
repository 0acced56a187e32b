// Runs the whole command, for its options, its exit codes and the files that it saves. What it
// prints for a design is tested beside the module that decides that.
import server/scenarios { read_file, run_command, write_file }
import ./command { corner, corner_instructions, expect_error, expect_printed, heart, with_tool }

test "prints the instructions for a file or standard input" with scenarios {
  with_tool(() => {
    expect_printed("corner", [corner_instructions])
    expect_printed("-", [corner_instructions], input: corner)
  })
}

test "a mistake, a missing file and help" with scenarios {
  with_tool(() => {
    expect_error("-", 1, "-:2:10: expected 2 or more", input: "\nring rim 1")
    expect_error("x", 2, "\"x\": no such file or folder")
    expect run_command("--help").stdout.contains("usage")
  })
}

test "saves a preview, but never over the design" with scenarios {
  with_tool(() => {
    expect_printed("corner --svg out.svg", [corner_instructions])
    expect read_file("out.svg") is some(svg) and svg.count("<line") == 8

    design = design_file.read_design(corner)
    expect read_file("out.svg") == preview.draw(design, plan.make_plan(design))

    expect_error("corner --svg ./corner", 2, "the preview would replace the design")
    expect read_file("corner") == corner
    expect run_command("corner --svg nowhere/out.svg").exit_code == 3
  })
}

// Expects the summary, a blank line and the usual instructions, and just the sheets that it lists.
fn expect_template(text: Str, folder: Str, options: Str, summary: Str) {
  write_file("design", text)
  usual = run_command("design").stdout.trim_suffix("\n")
  expect_printed("design --template {folder} {options}", [summary, usual])

  sheets = summary.lines()[2..]
  for index, _ in sheets {
    expect read_file("{folder}/sheet-{index + 1}.svg") is some(svg)
      and svg.contains(">sheet {index + 1} of {sheets.size},")
  }

  expect read_file("{folder}/sheet-{sheets.size + 1}.svg") is none
}

test "saves a template, and says what's on each sheet" with scenarios {
  with_tool(() => {
    expect_template(
      heart,
      "sheets",
      "",
      """
        Nails: 12 to drive and 0 spare, within 200 by 200 mm
        Template: a4 upright, 2 across and 1 down. Print at 100%.
          sheet-1.svg: 5 to drive
          sheet-2.svg: 7 to drive
        """,
    )

    design = design_file.read_design(heart)
    template = Template(design.board, plan.make_plan(design), Grid.around(design.board, :a4))
    expect read_file("sheets/sheet-2.svg") == template.draw(Tile { row: 0, column: 1 })
  })
}

test "a nail that only a hop uses is driven, and a shared nail counts once" with scenarios {
  design = """
    line top 6 from 0,0 to 257,0
    line side 5 from 0,0 to 0,170
    thread red #cc2233
      join side[4] to top[1]
      join top[3] to side[1]
    thread blue #2233cc
      join top[5] to side[0]
    """
  with_tool(() => {
    expect_template(
      design,
      "sheets",
      "",
      """
        Nails: 7 to drive and 3 spare, within 257 by 170 mm
        Template: a4 sideways, 1 across and 1 down. Print at 100%.
          sheet-1.svg: 7 to drive
        """,
    )
  })
}

test "empty tiles are saved too, along with the usual preview" with scenarios {
  design = """
    ring rim 12 radius 300 at 1000,-40
    thread gold #e8b84a
      join rim[n] to rim[n + 5]
    """
  with_tool(() => {
    expect_template(
      design,
      "print/sheets",
      "--paper letter --svg preview.svg",
      """
        Nails: 12 to drive and 0 spare, within 600 by 600 mm
        Template: letter upright, 4 across and 3 down. Print at 100%.
          sheet-1.svg: 1 to drive
          sheet-2.svg: 1 to drive
          sheet-3.svg: 2 to drive
          sheet-4.svg: 1 to drive
          sheet-5.svg: 1 to drive
          sheet-6.svg: 0 to drive
          sheet-7.svg: 0 to drive
          sheet-8.svg: 1 to drive
          sheet-9.svg: 1 to drive
          sheet-10.svg: 1 to drive
          sheet-11.svg: 2 to drive
          sheet-12.svg: 1 to drive
        """,
    )
    _ = run_command("design --svg alone.svg")
    expect read_file("preview.svg") is some(svg) and read_file("alone.svg") == svg
  })
}

test "a nail where four tiles meet is in the lower right one" with scenarios {
  design = """
    line across 3 from -200.1,0 to 200.1,0
    line down 5 from 0,-250 to 0,250
    thread red #cc2233
      join across[0] to down[n] for 0..2
      join across[2] to down[4]
    """
  with_tool(() => {
    expect_template(
      design,
      "sheets",
      "--paper a3",
      """
        Nails: 6 to drive and 1 spare, within 401 by 500 mm
        Template: a3 upright, 2 across and 2 down. Print at 100%.
          sheet-1.svg: 0 to drive
          sheet-2.svg: 2 to drive
          sheet-3.svg: 1 to drive
          sheet-4.svg: 3 to drive
        """,
    )
  })
}

test "sheets replace those of their names, and leave other files alone" with scenarios {
  with_tool(() => {
    for name in ["sheet-1.svg", "sheet-3.svg"] { write_file("out/{name}", "old") }
    expect run_command("- --template out", input: heart).exit_code == 0
    expect read_file("out/sheet-1.svg") is some(svg) and svg.starts_with("<svg")
    expect read_file("out/sheet-3.svg") == "old"
  })
}

test "the preview can go in the template's new folder" with scenarios {
  with_tool(() => {
    expect run_command("corner --template out --svg out/preview.svg").exit_code == 0
    expect read_file("out/preview.svg") is some(svg) and svg.count("<line") == 8
  })
}

// Expects a run that fails with this in its message, and saves nothing.
fn expect_refused(arguments: Str, exit_code: Int, message: Str) {
  result = run_command(arguments)
  expect (result.exit_code, result.stdout) == (exit_code, "") and result.stderr.contains(message)
  expect ["preview.svg", "out/sheet-1.svg"].all(name => read_file(name) is none)
}

test "a wrong paper or more than 100 sheets saves nothing" with scenarios {
  with_tool(() => {
    expect_refused("corner --svg preview.svg --template out --paper a5", 2, "a4")
    expect_refused("corner --svg preview.svg --paper a4", 2, "--paper needs --template")
    expect_refused("corner --paper letter", 2, "--paper needs --template")

    write_file("long", "line row 3 from 0,0 to 25700.001,0")
    expect_refused("long --svg preview.svg --template out", 2, "101 sheets")
  })
}

test "a sheet never replaces the design or the preview" with scenarios {
  with_tool(() => {
    expect_refused("corner --template out --svg ./out/sheet-1.svg", 2, "replace the preview")

    write_file("out/sheet-2.svg", heart)
    expect_refused("out/sheet-2.svg --template out --svg preview.svg", 2, "replace the design")
    expect read_file("out/sheet-2.svg") == heart
  })
}

test "if a sheet can't be saved, no instructions are printed" with scenarios {
  with_tool(() => {
    write_file("taken", "This is a file.")
    expect_refused("corner --template taken", 3, "the template wasn't saved")

    write_file("full/sheet-1.svg/notes", "This makes a folder.")
    expect_refused("corner --template full", 3, "the template is incomplete")
  })
}
