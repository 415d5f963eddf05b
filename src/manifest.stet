// The delivery manifest, which has a JSON object on a line for each message.
import json { Json }
import ./plans { Delivery, Plan }

pub data Entry is Json {
  id: Text,
  size: Size,
  read: Bool,
  flagged: Bool,
  home: Text,
  keywords: List<Text>,
}

pub fn line(plan: Plan, delivery: Delivery) -> Text {
  // Whoever reads the line gets what was planned.
  claim json.try_decode<Entry>(result) is some(entry)
    and entry.id == delivery.message.id
    and entry.size == delivery.message.size
    and entry.read == delivery.message.is_read
    and entry.home == plan.names[delivery.home]

  message = delivery.message
  json.encode(Entry {
    id: message.id,
    size: message.size,
    read: message.is_read,
    flagged: message.labels.has(:starred),
    home: plan.names[delivery.home],
    keywords: message.labels
      .filter(label => plan.roles.role(label) is :keyword)
      .map(label => "{plan.names[label]}")
      .sorted(),
  })
}
