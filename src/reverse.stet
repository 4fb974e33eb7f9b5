// The names under in-addr.arpa and ip6.arpa that stand for addresses and networks.
import addr { Addr, Net }
import ./names { Name }

const tree_labels = 2  // As in in-addr.arpa

pub fn name_of(address: Addr) -> Name {
  Name { labels: address.reverse_dns_name().split('.').map(label => copy label).reversed() }
}

// Whether a host or a forward zone of this name could be mixed up with the reverse zones.
pub fn is_reserved(name: Name) -> Bool {
  name.labels[..] is ["arpa"] | ["arpa", "in-addr" | "ip6", ..]
}

// Returns the zones that cover a network. A label stands for 8 bits of an IPv4 address or 4 of an
// IPv6 one, so a prefix that ends inside a label takes several zones, as a /22 takes four /24s.
pub fn zone_names(network: Net) -> List<Name> {
  (label_bits, radix) = if network.first is :v4(_) { (8, 10) } else { (4, 16) }
  labels = name_of(network.first).labels
  whole = tree_labels + network.prefix_length / label_bits
  above = Name { labels: copy labels[..whole] }
  fixed_bits = network.prefix_length % label_bits
  if fixed_bits == 0 { return [above] }
  first = labels[whole].parse_digits(radix) else panic("a reverse name's labels are numbers")
  List.filled_by(
    1 << (label_bits - fixed_bits),
    i => above.child((Int(first) + i).to_radix(radix, 1)),
  )
}
