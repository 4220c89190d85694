// Why there's always a layer that can be drawn next.
part of ordering

// A link that isn't in a loop cuts a group in two, and the lower part is a smaller group.
proof fn undisputed_links_leave_a_bottom(
  group: [Size],
  ruled: [Constraint],
  undisputed: [Link],
  links: [Link],
) {
  require ruled == undisputed.map(link => Constraint { under: link.under, over: link.over })
  require every link in undisputed { links.has(link) and has_no_way_back(link, links) }
  claim group.is_empty() or has_a_bottom(group, ruled)
  decreases group.size

  if undisputed.first_where(link => group.has(link.under) and group.has(link.over)) is some(link) {
    prove every above: List<Size> {
      if cuts_off(above, links, link.over, link.under) { has_a_bottom(group, ruled) }
    } by {
      lower = group.filter(layer => not above.has(layer))
      prove lower.has(link.under)
      undisputed_links_leave_a_bottom(lower, ruled, undisputed, links)
    }
  } else if group.first() is some(layer) {
    // With no link inside the group, any of its layers will do.
    prove not is_held_up(layer, ruled, group)
  }
}

// The new constraint only holds up a layer of `above`, and those can all wait until the rest are
// drawn.
proof fn a_constraint_that_makes_no_loop(
  before: [Constraint],
  after: [Constraint],
  constraint: Constraint,
  above: Set<Size>,
) {
  require after == before + [constraint]
  require is_closed(above, before)
    and above.has(constraint.over)
    and not above.has(constraint.under)
  claim if can_be_sorted(before) { can_be_sorted(after) }

  if can_be_sorted(before) {
    prove every group: List<Size> { group.is_empty() or has_a_bottom(group, after) } by {
      lower = group.filter(layer => not above.has(layer))
      prove lower.is_empty() or has_a_bottom(lower, before)
    }
  }
}
