// The delivery manifest, which has a JSON object on a line for each message.
import json { Json }
import ./deliveries { Delivery }
import ./labels { Label }
import ./plans { Plan }

// What one line says: where a message goes, and in what state.
pub data Filing is Json {
  id: Text,
  size: Size,
  read: Bool,
  flagged: Bool,
  home: Text,
  copies: List<Text>,
  keywords: List<Text>,
}

// Whether a line is one of a manifest's. No export passes for a manifest, since each line of JSON
// Lines has `labels`, and an mbox's first line isn't JSON.
pub fn is_filing(text: [u8]) -> Bool {
  _ = json.decode_strict<Filing>(text) catch _ { return false }
  true
}

// Whether a filing says just what was planned for a message.
pub spec fn Filing.describes(self, delivery: Delivery, plan: Plan) -> Bool {
  message = delivery.message
  @id == message.id
    and @size == message.size
    and @read == message.is_read
    and @flagged == message.labels.has(:starred)
    and plan.names.folders.get(delivery.home) == @home
    and are_names_of(@copies, delivery.copies, plan.names.folders)
    and are_names_of(
      @keywords,
      message.labels.filter(label => plan.roles.role(label) is :keyword),
      plan.names.keywords,
    )
}

pub spec fn are_names_of(listed: [Text], labels: [Label], names: Map<Label, Text>) -> Bool {
  listed.size == labels.size
    and (every label in labels {
      any name in listed { names.get(label) == name }
    })
    and every name in listed {
      any label in labels { names.get(label) == name }
    }
}

pub spec fn is_line_for(line: [u8], delivery: Delivery, plan: Plan) -> Bool {
  any filing: Filing {
    json.spells(line, filing) and filing.describes(delivery, plan)
  }
}

// Whether a text has a line for each delivery, in order, and nothing else.
pub spec fn lists(text: [u8], plan: Plan) -> Bool {
  lines = text.parts('\n')
  lines.size == plan.deliveries.size + 1
    and lines[plan.deliveries.size].size == 0
    and every i, delivery in plan.deliveries { is_line_for(lines[i], delivery, plan) }
}

// What the plan's rules come to for someone who only has the manifest's names.
pub proof fn names_do_no_harm(plan: Plan, at: Size, filing: Filing) {
  require at < plan.deliveries.size, filing.describes(plan.deliveries[at], plan)

  spec delivery = plan.deliveries[at]
  spec message = delivery.message

  claim (filing.home == "Trash") == message.labels.has(:trash)
  claim (filing.home == "Trash" or filing.home == "Junk") == message.is_in_bin()
  claim every name in filing.copies { name != "Trash" and name != "Junk" and name != filing.home }
  claim filing.copies.all_distinct(name => name)

  pigeonhole(delivery.copies, label => plan.names.folders[label], filing.copies)
}

pub fn render(plan: Plan) -> Text {
  claim lists(result, plan)

  var text = ""
  for at, delivery in plan.deliveries {
    spec lines = text.parts('\n')

    invariant lines.size == at + 1 and lines[at].size == 0
    invariant every i in 0..at { is_line_for(lines[i], plan.deliveries[i], plan) }

    spec before = text
    next = line(plan, delivery)
    text.add(next)
    text.push('\n')
    proof adds_a_line(before, next)
  }

  text
}

proof fn adds_a_line(text: [u8], line: [u8]) {
  require not line.has('\n'), text.parts('\n').last() == []
  claim (text + line + ['\n']).parts('\n')
    == text.parts('\n')[..text.parts('\n').size - 1] + [line, []]
}

fn line(plan: Plan, delivery: Delivery) -> Text {
  claim is_line_for(result, delivery, plan)
  claim not result.has('\n')

  json.encode(filing_for(plan, delivery))
}

pub fn filing_for(plan: Plan, delivery: Delivery) -> Filing {
  claim result.describes(delivery, plan)

  message = delivery.message
  keywords = message.labels.filter(label => plan.roles.role(label) is :keyword)
  Filing {
    id: message.id,
    size: message.size,
    read: message.is_read,
    flagged: message.labels.has(:starred),
    home: plan.names.folders[delivery.home],
    copies: sorted_names(plan.names.folders, delivery.copies),
    keywords: sorted_names(plan.names.keywords, keywords),
  }
}

fn sorted_names(names: Map<Label, Text>, named: [Label]) -> List<Text> {
  claim are_names_of(result, named, names)

  named.map(label => "{names[label]}").sorted()
}
