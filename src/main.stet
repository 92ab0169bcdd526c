// The roadmap command. Only this module and `saving` use files, and the rest work on plain values.
import cli
import io
import system
import ./listing
import ./picture { Picture }
import ./reader
import ./route
import ./saving
import ./score { Count, Refusal }

// Draws a song's repeats, endings and jumps as a road map for singers.
data Options {
  list: cli.File?,     // the song's sections and marks (standard input if left out)
  out: cli.File?,      // save to this file, and print nothing
  text: Bool,          // list the sung order as text, in place of the SVG
  columns: Count = 4,  // the most sections in a row
}

Options is cli.Cli {
  list as "LIST", out as "-o --out FILE", columns as "--columns N"
}

const refused: u8 = 1
const could_not_read: u8 = 2
const could_not_write: u8 = 3

data Output { text: Text, is_hard_to_read: Bool = false }

fn make(list: [u8], options: Options) -> Output {
  text = list.utf8() else fail Refusal { line: none, reason: "the list isn't saved as UTF-8 text" }
  song = reader.read(text)
  way = route.plan(song)
  if options.text { return Output { text: listing.write(song, way) } }
  Picture { svg, is_hard_to_read } = picture.draw(song, way, options.columns)
  Output { text: svg, is_hard_to_read }
}

fn report(exit_code: u8, message: Str) -> u8 {
  io.report(exit_code, "roadmap: {system.unquoted_line(message)}")
}

fn main() -> u8 {
  // No file is written without a look for a list first.
  claim before io.save_or_print(_, _) { last saving.would_overwrite(_, _) returned false }
  claim never uses files except [files.read, io.save_or_print]

  options = cli.read<Options>("roadmap") catch e { return cli.report(e) }
  list = io.reader_or_stdin(options.list?.path()).read_all() catch e {
    return report(could_not_read, "{e}")
  }

  out = options.out?.path()
  holds_list = saving.would_overwrite(list, out) catch e { return report(could_not_write, "{e}") }
  if holds_list {
    return cli.report(cli.invalid("roadmap", "--out would overwrite a list"))
  }

  output = make(list, options) catch refusal { return report(refused, refusal.message()) }
  io.save_or_print(out, add => add(output.text)) catch e { return report(could_not_write, "{e}") }

  if output.is_hard_to_read {
    Log.line("roadmap: warning: the map was shrunk to fit one sheet, and may be hard to read")
  }

  0
}
