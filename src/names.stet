// Domain names, in one spelling, and the choice of the zone that owns a name.

const max_label_bytes = 63  // Both limits are from RFC 1035.
pub const max_name_bytes = 253

// The labels run from the top down, so www.example.edu is ["edu", "example", "www"].
pub data Name { labels: List<Text> }

pub Name is Shown {
  fn text(self) -> Text { @labels.reversed().join(".") }
}

const hyphen_or_underscore = ascii_set("-_")

fn is_label(label: Str, marks: AsciiSet) -> Bool {
  1 <= label.size <= max_label_bytes
    and label.bytes.all(byte => byte.is_letter() or byte.is_digit() or marks.has(byte))
    and not label.starts_with("-")
    and not label.ends_with("-")
}

// Splits a text at its dots, whether or not it's a valid name.
pub fn split(text: Str) -> Name {
  Name { labels: text.split('.').map(label => copy label).reversed() }
}

// Reads a full host name.
pub fn parse(text: Str) -> Name? { parse_with(text, "-") }

// Reads a service's or a text's name, such as _dmarc.example.edu.
pub fn parse_with_underscores(text: Str) -> Name? { parse_with(text, hyphen_or_underscore) }

// A name may be in either case, and with or without a final dot. The last label can't be a number,
// so an address is never mistaken for a name.
fn parse_with(text: Str, marks: AsciiSet) -> Name? {
  plain = text.trim_suffix(".").lower_ascii()
  if plain.size > max_name_bytes { return none }
  labels = split(plain).labels
  if not labels.all(label => is_label(label, marks)) { return none }
  if labels[0].bytes.all(byte => byte.is_digit()) { return none }
  Name { labels }
}

pub fn Name.child(self, label: Str) -> Name { Name { labels: @labels + [label] } }

// The root is its own parent.
pub fn Name.parent(self) -> Name {
  Name { labels: copy @labels.first_items(max(@labels.size - 1, 0)) }
}

// Whether this name is `domain` or lies below it.
pub fn Name.is_within(self, domain: Name) -> Bool {
  claim result == domain.labels.is_prefix_of(@labels)

  domain.labels.size <= @labels.size and @labels[..domain.labels.size] == domain.labels
}

pub spec fn Name.is_below(self, domain: Name) -> Bool {
  domain.labels.is_prefix_of(@labels) and domain.labels.size < @labels.size
}

// Whether this name has all of the other's labels in a row. A single label, such as corp, is in too
// many names by chance, so it only counts at the end.
pub spec fn Name.spells(self, other: Name) -> Bool {
  other.labels.is_prefix_of(@labels)
    or (other.labels.size > 1
      and any start in 0..@labels.size { other.labels.is_prefix_of(@labels[start..]) })
}

// Returns the most specific of the domains that contains `name`.
pub fn closest<V>(domains: Map<Name, V>, name: Name) -> Name? {
  claim if result is some(found) { domains.has(found) and name.is_within(found) }
  claim every domain, _ in domains {
    if name.is_within(domain) {
      result is some(found) and found.labels.size >= domain.labels.size
    }
  }

  var candidate = copy name
  while not domains.has(candidate) { _ = try candidate.labels.pop() }
  candidate
}
