// Checks that hiding a host leaves public mail with somewhere to go.
import ./names { Name }
import ./problems { Problem }
import ./view { View }

spec fn has_mail(source: View, name: Name) -> Bool {
  any _, extra in source.extras { extra.name == name and extra.content is :mail(_, _) }
}

pub spec fn has_no_stray_mail(inside: View, outside: View) -> Bool {
  opaque
  every _, extra in inside.extras {
    if extra.visibility is :public and extra.content is :mail(_, _) {
      has_mail(outside, extra.name)
    }
  }
}

// Returns a problem for each public mail line whose name has no MX record outside. A sender would
// then try the name's own address, or give up.
pub fn stray_mail(inside: View, outside: View) -> List<Problem> {
  claim if result.is_empty() { has_no_stray_mail(inside, outside) }

  var served = Set<Name>()
  for _, extra in outside.extras {
    invariant every name in served { has_mail(outside, name) }

    if extra.content is :mail(_, _) { served.add(extra.name) }
  }

  inside.extras.filter_map((_, extra) => {
    :mail(_, target) = extra.content else return none
    if extra.visibility is :private or served.has(extra.name) { return none }
    Problem {
      line: extra.line,
      message: "mail for {extra.name} would go astray, as the outside can't see {target} or any other target",
    }
  })
}
