// Turns rules about parts into links between the layers that are those parts.
import ../rig { Facing, Part }
import ./loops { Link }
import ./rulebook { Ruling }

pub spec fn is_demanded(link: Link, parts: [Part], rulings: [Ruling], facing: Facing) -> Bool {
  ruling = rulings.get(link.rule) else return false
  under = parts.get(link.under) else return false
  over = parts.get(link.over) else return false
  demands(ruling, facing, under, over)
}

// Whether a rule says that the part `under` has to be drawn before the part `over`.
pub spec fn demands(ruling: Ruling, facing: Facing, under: Part, over: Part) -> Bool {
  rule = ruling.id.rule
  ruling.is_on and rule.facings.has(facing) and match rule.relation {
    :over => rule.part == over and rule.others.has(under)
    :under => rule.part == under and rule.others.has(over)
  }
}

pub fn links_between(parts: [Part], rulings: [Ruling], facing: Facing) -> List<Link> {
  // There's a link for all that the rules demand, and for nothing else.
  claim every link: Link {
    result.has(link) == is_demanded(link, parts, rulings, facing)
  }

  var links = List<Link>()
  for number, ruling in rulings {
    rule = ruling.id.rule
    if not ruling.is_on or not rule.facings.has(facing) { continue }
    (own, others) = (positions(parts, [rule.part]), positions(parts, rule.others))
    links += match rule.relation {
      :under => link_all(own, others, number)
      :over => link_all(others, own, number)
    }
  }

  links
}

fn positions(parts: [Part], wanted: [Part]) -> List<Size> {
  claim every at: Size {
    result.has(at) == (at < parts.size and wanted.has(parts[at]))
  }

  var found = List<Size>()
  for done, part in parts {
    if wanted.has(part) { found.push(done) }
  }

  found
}

fn link_all(lower: [Size], upper: [Size], rule: Size) -> List<Link> {
  claim every link: Link {
    result.has(link) == (link.rule == rule and lower.has(link.under) and upper.has(link.over))
  }

  lower.flat_map(under => upper.map(over => Link { under, over, rule }))
}
