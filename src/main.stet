// The order of a run, and its exit codes. Only this module and its two parts use a port.
part reading, writing

import cli
import error
import file_changes
import file_details
import file_trees
import io
import system
import ./checks { ExportError, check_export, check_mbox }
import ./command_line { Options, UsageError, parse_budget, pinned_roles, spellings_with }
import ./copies
import ./json_lines { InvalidLine }
import ./labels { Spellings }
import ./maildir { Item, Layout }
import ./manifest
import ./mboxrd
import ./messages { Message }
import ./plans { Plan, Server }
import ./report
import ./takeout { Mailbox, Original }

// The plan is for the export's messages, and for the budget and the keywords that the user gave.
claim before plans.make(listed, _, _) {
  (last json_lines.parse returned parsed and parsed == listed)
    or (last takeout.parse returned mailbox and mailbox.listed == listed)
}

// An mbox is never planned once an entry has been found that may be a piece of another message.
claim before plans.make(_, _, _) {
  every takeout.parse returned mailbox { mailbox.stray_lines.is_empty() }
}

claim before plans.make(_, server, _) {
  any cli.read<Options>(_, _, _, _, _) returned options {
    server.keyword_limit == options.keywords and any parse_budget(text) returned budget {
      text == options.budget and server.budget == budget
    }
  }
}

// Apart from the Maildir, all that's saved is the plan's whole manifest, and it's never empty.
claim before save(_, text) { last plans.make returned plan and manifest.lists(text, plan) }
claim before save(_, text) { text.size > 0 }

claim before save_after(_, text, _) {
  text.size > 0 and last plans.make returned plan and manifest.lists(text, plan)
}

// The Maildir that's written is the one that was laid out for the plan.
claim before write_tree(_, items, _) {
  last plans.make returned plan
    and last maildir.lay_out(given) returned layout
    and identical(given, plan)
    and last Layout.items(used, _) returned listed
    and used == layout
    and listed == items
}

claim never uses files except [files.read, save, save_after, write_tree]

type DeliveryError { reason: Text }

fn run(options: Options) {
  claim if succeeds and options.manifest is not none { save returned _ or save_after returned _ }
  claim if succeeds and options.maildir is not none { write_tree returned _ }

  // A refused run saves nothing. Once the save has begun, only a write can fail.
  claim if save called or save_after returned _ or write_tree returned _ {
    succeeds or fails io.Error
  }

  claim if save_after called or write_tree called {
    succeeds or fails io.Error or fails DeliveryError
  }

  server = Server { budget: parse_budget(options.budget), keyword_limit: options.keywords }
  var spellings = spellings_with(options.rename)
  report_text = match options.maildir {
    some(dir) => plan_and_deliver(dir.path(), options, server, edit spellings)
    none => plan_only(options, server, edit spellings)
  }

  io.with_stdout(add => add(report_text))
}

// Saves any manifest, and returns the report.
fn plan_only(options: Options, server: Server, edit spellings: Spellings) -> Text {
  proved require server.keyword_limit == options.keywords

  export = read_export(options, edit spellings)
  plan = plan_for(export, options, server, edit spellings)
  if options.manifest is some(file) { save(file.path(), manifest.render(plan)) }
  report.render(plan, server, none)
}

// Writes the Maildir and any manifest, and returns the report.
fn plan_and_deliver(
  dir: Path,
  options: Options,
  server: Server,
  edit spellings: Spellings,
) -> Text {
  proved require server.keyword_limit == options.keywords

  mbox = open_for_delivery(options, dir)
  export = read_export(options, edit spellings)
  mbox.refuse_if_changed()
  plan = plan_for(export, options, server, edit spellings)

  // The file was an mbox when it was opened, so it has changed if it was read as anything else.
  :mbox(mailbox) = export else fail mbox_changed()
  layout = maildir.lay_out(plan)
  deliver(dir, plan, layout.items(mailbox.originals), mbox, options.manifest?.path())
  report.render(plan, server, layout)
}

fn plan_for(export: Export, options: Options, server: Server, edit spellings: Spellings) -> Plan {
  proved require every message in export.listed() { message.has_each_label_once() }
  proved require server.keyword_limit == options.keywords
  claim if succeeds { result.deliveries.size > 0 }

  listed = export.listed()
  check_export(listed, options.rename, spellings, warn)
  used = messages.used_labels(listed)
  var pins = pinned_roles(options, used, edit spellings)
  if export is :mbox(_) { takeout.drop_automatic_labels(edit pins, used) }
  plans.make(listed, server, pins)
}

fn describe_shortage(short: copies.BudgetTooSmall) -> Text {
  reason = "the budget is too small: the mail needs {short.home_bytes} bytes before any copies"
  if short.needed == short.home_bytes { return reason }
  "{reason}, and {short.needed} bytes with those for --complete"
}

fn warn(warning: LogLine) { Log.line("refolder: warning: {warning}") }

// Prints the message on standard error, with any control characters escaped, and returns the code.
fn report_error(exit_code: u8, message: Str) -> u8 {
  io.report(exit_code, "refolder: {system.unquoted_line(message)}")
}

fn main() -> u8 {
  options = cli.read<Options>("refolder") catch e { return cli.report(e) }
  run(options) catch e {
    return match e {
      InvalidLine(line) => report_error(1, "line {line.number}: {line.reason}")
      ExportError(refusal) => report_error(1, refusal.reason)
      copies.BudgetTooSmall(short) => report_error(1, describe_shortage(short))
      UsageError(refusal) => report_error(2, refusal.reason)
      DeliveryError(refusal) => report_error(2, refusal.reason)
      io.Error(failure) => report_error(2, "{failure}")
    }
  }

  0
}
