// The names under in-addr.arpa and ip6.arpa that stand for addresses and networks.
import addr { Addr, Net }
import ./names { Name }

const tree_labels = 2  // As in in-addr.arpa

pub fn name_of(address: Addr) -> Name {
  Name { labels: address.reverse_dns_name().split('.').map(label => copy label).reversed() }
}

// Whether a host or a forward zone of this name could be mixed up with the reverse zones.
pub fn is_reserved(name: Name) -> Bool {
  name.labels[..] is ["arpa"] | ["arpa", "in-addr" | "ip6", ..]
}

// An IPv4 network smaller than a /24 is a block. No reverse name stands for one, so its zone gets a
// made-up label, as in 64-26.2.0.192.in-addr.arpa, and the zone above redirects to it (RFC 2317).
const shortest_block_prefix = 25

fn block_label(address: u32, prefix_length: Int) -> Text {
  last_byte = Int(address) % 256
  "{last_byte - last_byte % (1 << (32 - prefix_length))}-{prefix_length}"
}

pub fn is_block(zone: Name) -> Bool { zone.labels[..] is ["arpa", "in-addr", _, _, _, _] }

spec fn is_block_of(zone: Name, address: Addr, prefix_length: Int) -> Bool {
  plain = name_of(address).labels
  address is :v4(number)
    and shortest_block_prefix <= prefix_length <= 32
    and plain.size > 0
    and zone.labels == plain.with_item_at(plain.size - 1, block_label(number, prefix_length))
}

// Whether the zone's network has this address, even if a smaller one has it too.
pub spec fn covers(zone: Name, address: Addr) -> Bool {
  name_of(address).is_within(zone) or any length in 0..=32 { is_block_of(zone, address, length) }
}

// Returns the name of the zone that would cover this address and no other.
pub fn zone_just_for(address: Addr) -> Name {
  plain = name_of(address)
  if address is :v4(number) { plain.parent().child(block_label(number, 32)) } else { plain }
}

// Returns the name of an address's reverse record, which is in the smallest block that has the
// address, if there is one.
pub fn pointer_name<V>(zones: Map<Name, V>, address: Addr) -> Name {
  claim result == name_of(address)
    or any zone, _ in zones { covers(zone, address) and result.is_within(zone) }
  claim every zone, _ in zones {
    if covers(zone, address) {
      any owner, _ in zones { result.is_within(owner) }
    }
  }

  plain = name_of(address)
  :v4(number) = address else return plain
  var block = copy plain
  last = plain.labels.size - 1
  for prefix_length in reverse shortest_block_prefix..=32 {
    block.labels[last] = block_label(number, prefix_length)
    if zones.has(block) { return block.child(plain.labels[last]) }
  }

  plain
}

pub fn is_covered<V>(zones: Map<Name, V>, address: Addr) -> Bool {
  claim result == any zone, _ in zones { covers(zone, address) }

  names.closest(zones, pointer_name(zones, address)) is not none
}

// Returns the zones that cover a network. A label stands for 8 bits of an IPv4 address or 4 of an
// IPv6 one, so a prefix that ends inside a label takes several zones, as a /22 takes four /24s.
pub fn zone_names(network: Net) -> List<Name> {
  if network.first is :v4(number) and network.prefix_length >= shortest_block_prefix {
    return [name_of(network.first).parent().child(block_label(number, network.prefix_length))]
  }

  (label_bits, radix) = if network.first is :v4(_) { (8, 10) } else { (4, 16) }
  labels = name_of(network.first).labels
  whole = tree_labels + network.prefix_length / label_bits
  above = Name { labels: copy labels[..whole] }
  fixed_bits = network.prefix_length % label_bits
  if fixed_bits == 0 { return [above] }
  first = labels[whole].parse_digits(radix) else panic("a reverse name's labels are numbers")
  List.filled_by(
    1 << (label_bits - fixed_bits),
    i => above.child((Int(first) + i).to_radix(radix, 1)),
  )
}
