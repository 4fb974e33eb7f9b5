// What a mail, service or text record says about its name.
import ./names { Name }
import ./txt { Txt }

pub table Kind | record_type: Str {
  mail         | "MX"
  service      | "SRV"
  text         | "TXT"
}

pub data Service { priority: u16, weight: u16, port: u16 }

pub type Content = mail(preference: u16, target: Name) | service(Service, target: Name) | text(Txt)

pub fn Content.kind(self) -> Kind {
  match self {
    :mail(_, _) => :mail
    :service(_, _) => :service
    :text(_) => :text
  }
}

pub fn Content.target(self) -> Name? {
  match self {
    :mail(_, target) | :service(_, target) => target
    :text(_) => none
  }
}

pub fn Content.with_target(self, target: Name) -> Content {
  match self {
    :mail(preference, _) => :mail(preference, target)
    :service(service, _) => :service(service, target)
    :text(_) => self
  }
}

// Returns the record's value, as a zone file has it.
pub fn Content.value(self) -> Text {
  match self {
    :mail(preference, target) => "{preference} {target}."
    :service(service, target) => "{service.priority} {service.weight} {service.port} {target}."
    :text(text) => txt.strings(text)
  }
}

// Different records never tie, so their order doesn't depend on the inventory's.
pub fn Content.sort_key(self) -> (Int, u16, Text) {
  rank = match self {
    :mail(preference, _) => preference
    :service(service, _) => service.priority
    :text(_) => 0
  }

  (Int(@kind()), rank, @value())
}
