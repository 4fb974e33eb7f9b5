// What a mail, service or text record says about its name.
import ./names { Name }

pub table Kind | record_type: Str {
  mail         | "MX"
}

pub type Content = | mail(preference: u16, target: Name)

pub fn Content.kind(self) -> Kind {
  match self {
    :mail(_, _) => :mail
  }
}

pub fn Content.target(self) -> Name? {
  match self {
    :mail(_, target) => target
  }
}

pub fn Content.with_target(self, target: Name) -> Content {
  match self {
    :mail(preference, _) => :mail(preference, target)
  }
}

// Returns the record's value, as a zone file has it.
pub fn Content.value(self) -> Text {
  match self {
    :mail(preference, target) => "{preference} {target}."
  }
}

// Different records never tie, so their order doesn't depend on the inventory's.
pub fn Content.sort_key(self) -> (Int, u16, Text) {
  rank = match self {
    :mail(preference, _) => preference
  }

  (Int(@kind()), rank, @value())
}
