// wireframe FILE [--width PIXELS]... [--json]
import cli
import io
import ./json_report
import ./mistake { Mistake }
import ./page
import ./text_report
import ./wireframe
import ./words

// Compiles text wireframes of a page into a reading order, layouts and pixel rectangles.
data Options {
  file: cli.FileOrDash,       // the wireframes, or - for standard input
  widths: List<ScreenWidth>,  // write the rectangles for a screen this wide
  json: Bool,                 // write JSON in place of text
}

type ScreenWidth = Int where 1 <= it <= words.max_pixels

Options is cli.Cli { file as "FILE", widths as "-w --width PIXELS" }

fn report(source: Str, options: Options) -> Text {
  compiled = page.compile(wireframe.parse(source))
  screens = options.widths.map(width => compiled.screen(width))
  if options.json {
    json_report.write(compiled, screens)
  } else {
    text_report.write(compiled, screens)
  }
}

fn print_mistakes(file: Str, mistakes: [Mistake]) {
  for found in mistakes { io.print_error("{file}:{found.line}: {found.message}") }
}

fn main() -> u8 {
  options = cli.read<Options>("wireframe") catch e { return cli.report(e) }
  bytes = io.reader_or_stdin(options.file.path()).read_all() catch e {
    return io.report(2, "wireframe: {e}")
  }

  file = options.file.file()?.text() else "stdin"
  source = bytes.utf8() else return io.report(2, "wireframe: {file} isn't UTF-8 text")
  output = report(source, options) catch e {
    match e {
      Mistake(found) => print_mistakes(file, [found])
      page.Rejected(rejected) => print_mistakes(file, rejected.mistakes)
      page.TooNarrow(screen) => io.print_error(
        "{file}: layout {screen.layout} needs {screen.needed} px, but the screen has {screen.width}"
      )
    }

    return 1
  }

  io.with_stdout(add => add(output)) catch e {
    return io.report(3, "wireframe: the output is incomplete: {e}")
  }

  0
}
