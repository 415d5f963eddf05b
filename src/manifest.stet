// The delivery manifest, which has a JSON object on a line for each message.
import json { Json }
import ./deliveries { Delivery }
import ./labels { Label }
import ./plans { Plan }

pub data Entry is Json {
  id: Text,
  size: Size,
  read: Bool,
  flagged: Bool,
  home: Text,
  copies: List<Text>,
  keywords: List<Text>,
}

pub fn line(plan: Plan, delivery: Delivery) -> Text {
  // Whoever reads the line gets what was planned.
  claim json.try_decode<Entry>(result) is some(entry)
    and entry.id == delivery.message.id
    and entry.size == delivery.message.size
    and entry.read == delivery.message.is_read
    and entry.home == plan.names.folders[delivery.home]
    and entry.copies.size == delivery.copies.size

  message = delivery.message
  keywords = message.labels.filter(label => plan.roles.role(label) is :keyword)
  json.encode(Entry {
    id: message.id,
    size: message.size,
    read: message.is_read,
    flagged: message.labels.has(:starred),
    home: plan.names.folders[delivery.home],
    copies: sorted_names(plan.names.folders, delivery.copies),
    keywords: sorted_names(plan.names.keywords, keywords),
  })
}

fn sorted_names(names: Map<Label, Text>, named: [Label]) -> List<Text> {
  named.map(label => "{names[label]}").sorted()
}
