// rosette DESIGN [--svg FILE] [--template FOLDER [--paper PAPER]]
//
// Reads a design for string art, prints the instructions for winding it, and can save a preview and
// a nail template.
import cli
import io
import system { Stdin }
import ./board { Board }
import ./design_file
import ./instructions
import ./plan
import ./preview
import ./template { Template }
import ./tiles { Grid, Paper, Tile }

const most_sheets = 100

// Turns counting rules on rows of nails into a winding order that needs few knots.
data Options {
  design: cli.FileOrDash,  // the design file, or - for standard input
  svg: cli.File?,          // save a preview there
  template: cli.File?,     // save a nail template's sheets in that folder
  paper: Paper?,           // the template's paper, which is a4 unless you say
} where paper is none or template is not none, "--paper needs --template"

Options is cli.Cli {
  design as "DESIGN", template as "--template FOLDER", paper as "--paper"
}

// The ways that a run can fail. Each one holds the message for the user.
type Failure = bad_design(Text) | read_failed(Text) | bad_option(Text) | write_failed(Text)

// A design's text, and the file that it's in, if it didn't come down a pipe.
data Source { bytes: List<u8>, file: io.Stat? }

// The sheets that were asked for.
data Sheets { folder: Path, grid: Grid }

fn Sheets.path(self, tile: Tile) -> Path { "{@folder}/{template.file_name(@grid, tile)}" }

fn run(options: Options) {
  // What's printed and what's saved both come from one checked plan, for the design that was read.
  claim plan.make_plan.calls.size <= 1
  claim before plan.make_plan(given) {
    last design_file.read_design(_) returned design and identical(design, given)
  }

  claim before instructions.write(given, shown) {
    last plan.make_plan(design) returned made and identical(design, given) and made == shown
  }

  claim before preview.draw(given, shown) {
    last plan.make_plan(design) returned made and identical(design, given) and made == shown
  }

  claim before Template.new(given, shown, _) {
    last plan.make_plan(design) returned made and identical(design.board, given) and made == shown
  }

  claim before save_template(wanted, given, _, _) {
    last Template.new(_, _, grid) returned made and identical(made, given) and grid == wanted.grid
  }

  claim before print_instructions(_, text) { last instructions.write returned text }
  claim before save_preview(_, _, svg) { last preview.draw returned svg }
  claim if succeeds {
    print_instructions.calls.size == 1 and print_instructions returned _
  }

  // Nothing else is written to standard output, or to a file.
  claim never uses Stdout except [print_instructions, save_preview]
  claim never uses files except [files.read, save_preview, make_folder, save_sheet]

  // If the preview or the template can't be saved, no instructions are printed.
  claim before print_instructions(_, _) { options.svg is none or save_preview returned _ }
  claim before print_instructions(_, _) { options.template is none or save_template returned _ }

  source = read_source(options.design) catch e { fail Failure.read_failed("{e}") }

  // Names are ASCII, so a stray byte is either in a comment or reported as a mistake.
  design = design_file.read_design(source.bytes.utf8_lossy()) catch e {
    fail Failure.bad_design("{options.design.text()}:{e.line}:{e.column}: {e.message}")
  }

  sheets = choose_sheets(options, design.board)
  plan = plan.make_plan(design)

  // The folder comes first, since the preview may go in it.
  if sheets is some(wanted) { make_folder(wanted, source, options.svg) }
  if options.svg is some(svg) { save_preview(svg, source, preview.draw(design, plan)) }

  var summary = ""
  if sheets is some(wanted) {
    template = Template.new(design.board, plan, wanted.grid)
    save_template(wanted, template, source, options.svg)
    summary = template.summary()
  }

  print_instructions(summary, instructions.write(design, plan))
}

fn choose_sheets(options: Options, board: Board) -> Sheets? {
  folder = try options.template
  grid = Grid.around(board, options.paper else :a4)
  if grid.sheet_count() > most_sheets {
    fail Failure.bad_option(
      "the template takes {grid.sheet_count()} sheets, and the most is {most_sheets}"
    )
  }

  Sheets { folder: folder.path(), grid }
}

fn read_source(design: cli.FileOrDash) -> Source {
  // Standard input only tells which file it's redirected from until it has been read.
  file = if design.path() is some(path) {
    io.stat(path)
  } else if Stdin.stat_file() is :ok(redirected) {
    some(redirected)
  } else {
    none
  }

  Source { bytes: io.reader_or_stdin(design.path()).read_all(), file }
}

fn Source.is_at(self, path: Path) -> Bool {
  (@file, io.stat(path)) is (some(design), some(target)) and design.is_same_file(target)
}

fn print_instructions(summary: Str, text: Str) {
  claim if succeeds { io.printed() == summary.bytes + text.bytes }

  io.with_stdout(add => {
    add(summary)
    add(text)
  }) catch e {
    fail Failure.write_failed("the instructions are incomplete: {e}")
  }
}

fn save_preview(file: cli.File, source: Source, svg: Str) {
  {
    if source.is_at(file.path()) {
      fail Failure.bad_option("the preview would replace the design")
    }

    io.save_or_print(file.path(), add => add(svg))
  } catch io.Error(e) {
    fail Failure.write_failed("the preview wasn't saved: {e}")
  }
}

// Every sheet's name is checked first, so that a run that's refused saves nothing.
fn make_folder(sheets: Sheets, source: Source, preview: cli.File?) {
  claim never uses files except [files.read, io.make_folders]

  {
    for tile in sheets.grid.tiles() { check_sheet(sheets.path(tile), source, preview) }
    io.make_folders(sheets.folder)
  } catch io.Error(e) {
    fail Failure.write_failed("the template wasn't saved: {e}")
  }
}

fn save_template(sheets: Sheets, template: Template, source: Source, preview: cli.File?) {
  claim if succeeds { save_sheet.calls.size == sheets.grid.tiles().size }
  claim before save_sheet(path, svg, _, _) {
    last Template.draw(_, tile) returned svg and path == sheets.path(tile)
  }

  for tile in sheets.grid.tiles() {
    save_sheet(sheets.path(tile), template.draw(tile), source, preview)
  }
}

// The name is checked again, since a link that led nowhere may now lead to the preview.
fn save_sheet(path: Path, svg: Str, source: Source, preview: cli.File?) {
  claim before io.save(saved, _) { last check_sheet(path: saved) returned _ }
  claim never uses files except [files.read, io.save]
  claim if succeeds { io.save(path, svg.bytes) returned _ }

  {
    check_sheet(path, source, preview)
    io.save(path, svg)
  } catch io.Error(e) {
    fail Failure.write_failed("the template is incomplete: {e}")
  }
}

fn check_sheet(path: Path, source: Source, preview: cli.File?) {
  if source.is_at(path) { fail Failure.bad_option("{path} would replace the design") }
  if preview is some(file) and is_same_place(path, file.path()) {
    fail Failure.bad_option("{path} would replace the preview")
  }
}

// Neither file has to exist yet.
fn is_same_place(a: Path, b: Path) -> Bool {
  io.is_same_file(a, b) or (io.is_within(a, b) and io.is_within(b, a))
}

fn report_error(exit_code: u8, message: Str) -> u8 {
  io.report(exit_code, "rosette: {system.unquoted_line(message)}")
}

fn main() -> u8 {
  options = cli.read<Options>("rosette") catch e { return cli.report(e) }
  run(options) catch failure {
    return match failure {
      :bad_design(message) => report_error(1, message)
      :read_failed(message) | :bad_option(message) => report_error(2, message)
      :write_failed(message) => report_error(3, message)
    }
  }

  0
}
