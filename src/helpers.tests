// Short ways to write labels and messages in tests.
import ./labels { Label, standard_label }
import ./messages { Message }

pub fn label(name: Str) -> Label { standard_label(name) else :custom(name) }

// Names and ids are separated by spaces.
pub fn label_list(names: Str) -> List<Label> { names.words().map(name => label(name)) }

pub fn mail(
  id: Str,
  names: Str,
  links: Str = "",
  size: Size = 10,
  is_read: Bool = true,
) -> Message {
  Message {
    id,
    size,
    is_read,
    labels: label_list(names),
    links: links.words().map(link => "{link}"),
  }
}
