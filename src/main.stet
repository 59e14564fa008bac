// The command: reads a carton's file, and writes its drawing or reports its fault.
import cli
import io
import system
import ./carton
import ./fault { Fault }
import ./overrides { BadOverride }

// Turns a carton's description into a flat outline for cutting, as SVG.
data Options {
  file: cli.File,        // the carton's description
  out: cli.File?,        // write the drawing here, and not to standard output
  settings: List<Text>,  // give a parameter another value, as in width=52.5
}

Options is cli.Cli {
  file as "FILE", out as "-o --out", settings as "-s --set NAME=NUMBER"
}

const faulty_carton: u8 = 1
const bad_request: u8 = 2
const lost_output: u8 = 3

const byte_order_mark = "\u{feff}"

// Nothing is written unless the carton has passed every check, and then it's that carton's drawing.
claim before write_drawing(_, text) { carton.draw returned text }
claim never uses files except [files.read, write_drawing]
claim never uses Stdout except [write_drawing, cli.read, cli.report]

fn write_drawing(out: Path?, drawing: Text) { io.save_or_print(out, add => add(drawing)) }

fn read_source(options: Options) -> Text {
  source = io.read_text(options.file.path())
  copy source.trim_prefix(byte_order_mark)
}

fn would_overwrite_source(options: Options) -> Bool {
  options.out is some(out) and io.is_same_file(options.file.path(), out.path())
}

fn complain(exit_code: u8, message: Str) -> u8 {
  io.report(exit_code, "carton: {system.unquoted_line(message)}")
}

fn main() -> u8 {
  options = cli.read<Options>("carton") catch e { return cli.report(e) }
  source = read_source(options) catch e { return complain(bad_request, "{e}") }
  is_clash = would_overwrite_source(options) catch e { return complain(lost_output, "{e}") }
  if is_clash {
    return complain(bad_request, "--out would overwrite the carton's own file")
  }

  drawing = carton.draw(source, options.settings) catch e {
    return match e {
      BadOverride(bad) => complain(bad_request, "--set: {bad.message}")
      Fault(fault) => {
        io.print_error(fault.report(options.file.text(), source))
        faulty_carton
      }
    }
  }

  write_drawing(options.out?.path(), drawing) catch e {
    return complain(lost_output, "couldn't write the drawing: {e}")
  }

  0
}
