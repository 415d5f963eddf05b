// Describes a plan for a person.
import printf
import unicode { Align }
import ./coverage { Coverage }
import ./labels { Label }
import ./maildir { Layout }
import ./plans { Plan, Server }

pub fn render(plan: Plan, server: Server, delivered: Layout?) -> Text {
  var lines = summary(plan, server)
  if delivered is some(layout) {
    file_count = layout.files.size.with_noun("file")
    lines.push("Maildir   {file_count} in {layout.folders().size.with_noun("folder")}")
  }

  lines.join("\n") + "\n\n" + label_table(plan)
}

fn summary(plan: Plan, server: Server) -> List<Text> {
  usage = plan.usage
  message_count = plan.deliveries.size.with_noun("message")
  conversation_count = plan.conversations.all.size.with_noun("conversation")
  split_count = plan.conversations.split_count(plan.deliveries.map(delivery => delivery.home))
  copy_count = plan.deliveries.sum(delivery => delivery.copies.size).with_noun("copy", "copies")
  copy_size = size_text(usage.total_bytes - usage.home_bytes)
  var lines: List<Text> = [
    "Mail      {message_count} in {conversation_count}",
    "Split     {split_count.with_noun("conversation")}, by drafts, trash or spam",
    "Keywords  {plan.roles.keywords.size} of {server.keyword_limit}",
    "Space     {size_text(usage.total_bytes)} of {size_text(server.budget)}, with {copy_size} for {copy_count}",
  ]

  if usage.is_short() {
    lines.push("          A budget of {usage.ideal_bytes} bytes would fit every copy.")
  }

  lines
}

fn size_text(bytes: Int) -> Text { printf.format_size(bytes, :decimal) }

const headings: List<Text> = [
  "Label", "Becomes", "Complete", "Found", "Missing", "Copies", "Guests", "Discarded",
]

const alignments: List<Align> = [:left, :left, :right, :right, :right, :right, :right, :right]

fn label_table(plan: Plan) -> Text {
  header: List<List<Text>> = [headings]
  unicode.format_table(header + rows(plan), alignments)
}

// Whether a row shows a label's true counts, under the headings above.
spec fn is_row_for(cells: [Text], label: Label, plan: Plan) -> Bool {
  any counts: Coverage {
    counts.is_right(label, plan.deliveries, plan.roles) and spells_out(cells, label, counts)
  }
}

spec fn spells_out(cells: [Text], label: Label, counts: Coverage) -> Bool {
  found = counts.direct + counts.copied
  cells.size == 8
    and cells[0] == label.title()
    and is_percentage(cells[2], found, found + counts.missing)
    and cells[3] == decimal_with_commas(found)
    and cells[4] == decimal_with_commas(counts.missing)
    and cells[5] == decimal_with_commas(counts.copied)
    and cells[6] == decimal_with_commas(counts.guests)
    and cells[7] == decimal_with_commas(counts.discarded)
}

spec fn is_percentage(text: [u8], found: Int, total: Int) -> Bool {
  if total == 0 { text == "-" } else { text == signed_decimal(100 * found / total) + "%" }
}

// A complete label's row has 0 under Missing.
pub proof fn complete_row_misses_nothing(cells: [Text], label: Label, plan: Plan) {
  require plan.roles.complete.has(label), is_row_for(cells, label, plan)
  claim cells[4] == "0"

  prove every each in plan.deliveries {
    if coverage.was_visible(each, label) { coverage.shows(each, label, plan.roles) }
  }

  prove plan.deliveries.count(
    each => coverage.was_visible(each, label) and not coverage.shows(each, label, plan.roles)
  ) == 0
}

fn rows(plan: Plan) -> List<List<Text>> {
  claim every cells in result {
    any label: Label { is_row_for(cells, label, plan) }
  }

  claim every delivery in plan.deliveries {
    every label in delivery.message.labels {
      any cells in result { is_row_for(cells, label, plan) }
    }
  }

  measured = coverage.measure(plan.deliveries, plan.roles)
  labels = measured.keys().sorted_by(each => unicode.name_key(each.title()))
  labels.map(label => row(plan, label, measured[label]))
}

fn row(plan: Plan, label: Label, counts: Coverage) -> List<Text> {
  claim spells_out(result, label, counts)

  var cells: List<Text> = [
    label.title(),
    destination(plan, label),
    percentage(counts.found(), counts.total()),
  ]
  for count in [counts.found(), counts.missing, counts.copied, counts.guests, counts.discarded] {
    cells.push(count.with_commas())
  }

  cells
}

fn destination(plan: Plan, label: Label) -> Text {
  match plan.roles.role(label) {
    :folder => "folder {plan.names.folders[label]}"
    :keyword => "keyword {plan.names.keywords[label]}"
    :flag => "flag \\Flagged"
    :dropped => "dropped"
  }
}

// Rounds down, so that 100% means that nothing is missing.
fn percentage(found: Int, total: Int) -> Text {
  claim is_percentage(result, found, total)
  claim if 0 <= found <= total { (result == "100%") == (0 < found == total) }

  if total == 0 { "-" } else { "{found * 100 / total}%" }
}

expect percentage(9999, 10_000) == "99%"
expect percentage(3, 3) == "100%"
expect percentage(0, 0) == "-"
