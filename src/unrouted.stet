// The addresses that the world has no route to.
import addr { Addr, Net }

// `Addr.scope` won't do here. It lumps 100.64.0.0/10 in with the ranges for documentation, and
// judges a 6to4 or NAT64 address by the IPv4 one inside it.
const ranges: List<Net> = [
  "10.0.0.0/8",
  "172.16.0.0/12",
  "192.168.0.0/16",
  "100.64.0.0/10",
  "127.0.0.0/8",
  "169.254.0.0/16",
  "fc00::/7",
  "fe80::/10",
  "::1/128",
].map(range => addr.parse_net(range) else panic("not a network"))

pub fn has(address: Addr) -> Bool { ranges.any(range => range.contains_exact(address)) }
