// rosette DESIGN [--svg FILE]
//
// Reads a design for string art, prints the instructions for winding it, and can save a preview.
import cli
import io
import system { Stdin }
import ./design_file
import ./plan
import ./preview
import ./sheet

// Turns counting rules on rows of nails into a winding order that needs few knots.
data Options {
  design: cli.FileOrDash,  // the design file, or - for standard input
  svg: cli.File?,          // save a preview there
}

Options is cli.Cli { design as "DESIGN" }

// The ways that a run can fail. Each one holds the message for the user.
type Failure = bad_design(Text) | read_failed(Text) | bad_option(Text) | write_failed(Text)

// A design's text, and the file that it's in, if it didn't come down a pipe.
data Source { bytes: List<u8>, file: io.Stat? }

fn run(options: Options) {
  // What's printed and what's saved both come from one checked plan, for the design that was read.
  claim plan.make_plan.calls.size <= 1
  claim before plan.make_plan(given) {
    last design_file.read_design(_) returned design and identical(design, given)
  }

  claim before sheet.instructions(given, shown) {
    last plan.make_plan(design) returned made and identical(design, given) and made == shown
  }

  claim before preview.draw(given, shown) {
    last plan.make_plan(design) returned made and identical(design, given) and made == shown
  }

  claim before print_instructions(text) { last sheet.instructions returned text }
  claim before save_preview(_, _, svg) { last preview.draw returned svg }
  claim if succeeds {
    print_instructions.calls.size == 1 and print_instructions returned _
  }

  // Nothing else is written to standard output, or to a file.
  claim never uses Stdout except [print_instructions, save_preview]
  claim never uses files except [files.read, save_preview]

  // If the preview can't be saved, no instructions are printed.
  claim before print_instructions(_) { options.svg is none or save_preview returned _ }

  source = read_source(options.design) catch e { fail Failure.read_failed("{e}") }

  // Names are ASCII, so a stray byte is either in a comment or reported as a mistake.
  design = design_file.read_design(source.bytes.utf8_lossy()) catch e {
    fail Failure.bad_design("{options.design.text()}:{e.line}:{e.column}: {e.message}")
  }

  plan = plan.make_plan(design)
  if options.svg is some(svg) { save_preview(svg, source, preview.draw(design, plan)) }

  print_instructions(sheet.instructions(design, plan))
}

fn read_source(design: cli.FileOrDash) -> Source {
  // Standard input only tells which file it's redirected from until it has been read.
  file = if design.path() is some(path) {
    io.stat(path)
  } else if Stdin.stat_file() is :ok(redirected) {
    some(redirected)
  } else {
    none
  }

  Source { bytes: io.reader_or_stdin(design.path()).read_all(), file }
}

fn print_instructions(text: Str) {
  claim if succeeds { io.printed() == text.bytes }

  io.with_stdout(add => add(text)) catch e {
    fail Failure.write_failed("the instructions are incomplete: {e}")
  }
}

fn save_preview(file: cli.File, source: Source, svg: Str) {
  {
    if (source.file, io.stat(file.path())) is (some(design), some(target))
        and design.is_same_file(target) {
      fail Failure.bad_option("the preview would replace the design")
    }

    io.save_or_print(file.path(), add => add(svg))
  } catch io.Error(e) {
    fail Failure.write_failed("the preview wasn't saved: {e}")
  }
}

fn report_error(exit_code: u8, message: Str) -> u8 {
  io.report(exit_code, "rosette: {system.unquoted_line(message)}")
}

fn main() -> u8 {
  options = cli.read<Options>("rosette") catch e { return cli.report(e) }
  run(options) catch failure {
    return match failure {
      :bad_design(message) => report_error(1, message)
      :read_failed(message) | :bad_option(message) => report_error(2, message)
      :write_failed(message) => report_error(3, message)
    }
  }

  0
}
