// rosette DESIGN [--svg FILE]
//
// Reads a design for string art, prints the instructions for winding it, and can save a preview.
import cli
import io
import system
import ./design_file
import ./plan
import ./preview
import ./sheet

// Turns counting rules on rows of nails into a winding order that needs few knots.
data Options {
  design: cli.FileOrDash,  // the design file, or - for standard input
  svg: cli.File?,          // save a preview there
}

Options is cli.Cli { design as "DESIGN" }

// The ways that a run can fail. Each one holds the message for the user.
type Failure = bad_design(Text) | read_failed(Text) | bad_option(Text) | write_failed(Text)

fn run(options: Options) {
  // What's printed and what's saved both come from one checked plan, for the design that was read.
  claim plan.make_plan.calls.size <= 1
  claim before plan.make_plan(given) {
    last design_file.read_design(_) returned design and identical(design, given)
  }

  claim before sheet.instructions(given, shown) {
    last plan.make_plan(design) returned made and identical(design, given) and made == shown
  }

  claim before preview.draw(given, shown) {
    last plan.make_plan(design) returned made and identical(design, given) and made == shown
  }

  claim before print_instructions(text) { last sheet.instructions returned text }
  claim before save_preview(_, _, svg) { last preview.draw returned svg }
  claim if succeeds {
    print_instructions.calls.size == 1 and print_instructions returned _
  }

  // Nothing else is written to standard output, or to a file.
  claim never uses Stdout except [print_instructions, save_preview]
  claim never uses files except [files.read, save_preview]

  // If the preview can't be saved, no instructions are printed.
  claim before print_instructions(_) { options.svg is none or save_preview returned _ }

  bytes = io.reader_or_stdin(options.design.path()).read_all() catch e {
    fail Failure.read_failed("{e}")
  }

  // Names are ASCII, so a stray byte is either in a comment or reported as a mistake.
  design = design_file.read_design(bytes.utf8_lossy()) catch e {
    fail Failure.bad_design("{options.design.text()}:{e.line}:{e.column}: {e.message}")
  }

  plan = plan.make_plan(design)
  if options.svg is some(svg) {
    save_preview(svg, options.design, preview.draw(design, plan))
  }

  print_instructions(sheet.instructions(design, plan))
}

fn print_instructions(text: Str) {
  claim if succeeds { io.printed() == text.bytes }

  io.with_stdout(add => add(text)) catch e {
    fail Failure.write_failed("the instructions are incomplete: {e}")
  }
}

fn save_preview(file: cli.File, design_file: cli.FileOrDash, svg: Str) {
  {
    if design_file.path() is some(source) and io.is_same_file(source, file.path()) {
      fail Failure.bad_option("the preview would replace the design")
    }

    io.save_or_print(file.path(), add => add(svg))
  } catch io.Error(e) {
    fail Failure.write_failed("the preview wasn't saved: {e}")
  }
}

fn report_error(exit_code: u8, message: Str) -> u8 {
  io.report(exit_code, "rosette: {system.unquoted_line(message)}")
}

fn main() -> u8 {
  options = cli.read<Options>("rosette") catch e { return cli.report(e) }
  run(options) catch failure {
    return match failure {
      :bad_design(message) => report_error(1, message)
      :read_failed(message) | :bad_option(message) => report_error(2, message)
      :write_failed(message) => report_error(3, message)
    }
  }

  0
}
