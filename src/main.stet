// The command line, the files and the exit codes. No other module uses a port.
import cli
import io
import system
import ./conversations
import ./export
import ./labels { Spellings }
import ./messages

// Plans the move of a mailbox with labels onto a server with folders.
data Options {
  export: cli.FileOrDash,  // the list of messages as JSON Lines, or - for standard input
}

Options is cli.Cli { export as "EXPORT" }

fn run(options: Options) {
  var spellings = Spellings()
  listed = export.parse(io.reader_or_stdin(options.export.path()).read_all(), edit spellings)
  for id in messages.conflicting_ids(listed) {
    Log.line("refolder: warning: merged lines for {id} that differ in size, read state or trash")
  }

  merged = messages.merge_duplicates(listed)
  conversation_count = conversations.group(merged).all.size
  Console.print(
    "{merged.size.with_noun("message")} in {conversation_count.with_noun("conversation")}"
  )
}

// Prints the message on standard error, with any control characters escaped, and returns the code.
fn report_error(exit_code: u8, message: Str) -> u8 {
  io.report(exit_code, "refolder: {system.unquoted_line(message)}")
}

fn main() -> u8 {
  options = cli.read<Options>("refolder") catch e { return cli.report(e) }
  run(options) catch e {
    return match e {
      export.InvalidLine(line) => report_error(1, "line {line.number}: {line.reason}")
      io.Error(error) => report_error(2, "{error}")
    }
  }

  0
}
