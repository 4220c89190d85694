// Carries what's proved of numbered layers and links over to parts and rules.
part of figure

spec fn are_links_of(links: [Link], scene: Scene) -> Bool {
  every link: Link {
    links.has(link) == is_demanded(link, scene.parts, scene.rulings, scene.facing)
  }
}

// Whether any layer that's this part is in `above`.
spec fn reaches(above: [Size], part: Part, scene: Scene) -> Bool {
  any layer in above { scene.parts.get(layer) == part }
}

spec fn covers(above: [Size], part: Part, scene: Scene) -> Bool {
  every layer, other in scene.parts {
    if other == part { above.has(layer) }
  }
}

// What no link leads out of has all that a contradiction's steps climb to.
proof fn climbs(above: [Size], steps: [Step], from: Size, links: [Link], scene: Scene) {
  require are_links_of(links, scene) and scene.has_contradiction(steps)
  require every link in links {
    if above.has(link.under) { above.has(link.over) }
  }

  require from < steps.size and reaches(above, steps[from].lower(), scene)
  claim every i in 0..=from { covers(above, steps[i].upper(), scene) }
  decreases from

  step = steps[from]
  if above.first_where(layer => scene.parts.get(layer) == step.lower()) is some(under)
      and scene.rulings.find(step.ruling) is some(rule) {
    prove every over, part in scene.parts {
      if part == step.upper() { links.has(Link { under, over, rule }) }
    }
  }

  prove covers(above, step.upper(), scene)
  if from > 0 { climbs(above, steps, from - 1, links, scene) }
}

// A step of a contradiction is in a loop, whichever layers of its two parts are taken.
proof fn has_a_way_back(link: Link, steps: [Step], at: Size, links: [Link], scene: Scene) {
  require are_links_of(links, scene) and scene.has_contradiction(steps) and at < steps.size
  require scene.parts.get(link.under) == steps[at].lower()
  require scene.parts.get(link.over) == steps[at].upper()
  claim not has_no_way_back(link, links)

  last = steps.size - 1
  prove every above: List<Size> {
    if cuts_off(above, links, link.over, link.under) { above.has(link.under) }
  } by {
    if at > 0 { climbs(above, steps, at - 1, links, scene) }

    // From the first step it comes round to the last, and climbs on to this one.
    prove reaches(above, steps[0].upper(), scene)
    climbs(above, steps, last, links, scene)
  }
}

spec fn is_step_of(step: Step, link: Link, scene: Scene) -> Bool {
  scene.bears_out(step)
    and scene.rulings.get(link.rule) == step.ruling
    and scene.parts.get(link.under) == step.lower()
    and scene.parts.get(link.over) == step.upper()
}

// Whether `loops` has the chains of `found`, each told from the top down.
spec fn retells(loops: [List<Step>], found: [List<Link>], scene: Scene) -> Bool {
  loops.size == found.size and every i, chain in found { is_told(loops[i], chain, scene) }
}

spec fn is_told(steps: [Step], chain: [Link], scene: Scene) -> Bool {
  steps.size == chain.size
    and every i, step in steps { is_step_of(step, chain[chain.size - 1 - i], scene) }
}

spec fn are_loops_of(found: [List<Link>], links: [Link]) -> Bool {
  (every chain in found { is_loop(chain, links) })
    and (every link in links { is_named(link, found) or has_no_way_back(link, links) })
}

proof fn named_means_quoted(
  link: Link,
  loops: [List<Step>],
  found: [List<Link>],
  links: [Link],
  scene: Scene,
) {
  require are_links_of(links, scene) and are_loops_of(found, links) and retells(loops, found, scene)
  require every steps in loops { scene.has_contradiction(steps) }
  require links.has(link)
  claim is_named(link, found)
    == is_quoted(scene.rulings[link.rule], scene.parts[link.under], scene.parts[link.over], loops)

  prove every steps in loops {
    every at, step in steps {
      if step.lower() == scene.parts[link.under] and step.upper() == scene.parts[link.over] {
        is_named(link, found)
      }
    }
  } by {
    has_a_way_back(link, steps, at, links, scene)
  }
}

proof fn a_step_is_named(
  link: Link,
  steps: [Step],
  at: Size,
  found: [List<Link>],
  links: [Link],
  scene: Scene,
) {
  require are_links_of(links, scene) and are_loops_of(found, links)
  require scene.has_contradiction(steps) and at < steps.size and is_step_of(steps[at], link, scene)
  claim links.has(link) and is_named(link, found)

  has_a_way_back(link, steps, at, links, scene)
}

proof fn loops_carry_over(loops: [List<Step>], found: [List<Link>], links: [Link], scene: Scene) {
  require are_links_of(links, scene) and are_loops_of(found, links) and retells(loops, found, scene)
  claim scene.is_reported_by(loops)
  claim every link in links {
    is_named(link, found)
      == is_quoted(scene.rulings[link.rule], scene.parts[link.under], scene.parts[link.over], loops)
  }

  prove every link in links {
    is_named(link, found)
      == is_quoted(scene.rulings[link.rule], scene.parts[link.under], scene.parts[link.over], loops)
  } by {
    named_means_quoted(link, loops, found, links, scene)
  }

  prove every steps: List<Step> {
    every at, step in steps {
      if scene.has_contradiction(steps) {
        is_quoted(step.ruling, step.lower(), step.upper(), loops)
      }
    }
  } by {
    if scene.parts.find(step.lower()) is some(under)
        and scene.parts.find(step.upper()) is some(over)
        and scene.rulings.find(step.ruling) is some(rule) {
      a_step_is_named(Link { under, over, rule }, steps, at, found, links, scene)
    }
  }
}

proof fn marks_carry_over(
  layer: Size,
  loops: [List<Step>],
  found: [List<Link>],
  links: [Link],
  scene: Scene,
) {
  require are_links_of(links, scene) and are_loops_of(found, links) and retells(loops, found, scene)
  require layer < scene.parts.size and every steps in loops { scene.has_contradiction(steps) }
  claim is_caught(layer, found) == is_mentioned(scene.parts[layer], loops)

  part = scene.parts[layer]

  prove every i, steps in loops {
    every at, step in steps {
      if step.lower() == part or step.upper() == part { is_caught(layer, found) }
    }
  } by {
    told = found[i][steps.size - 1 - at]
    link = if step.lower() == part {
      Link { ..told, under: layer }
    } else {
      Link { ..told, over: layer }
    }

    a_step_is_named(link, steps, at, found, links, scene)
  }
}

proof fn broken_rules_are_caught(
  layers: [Fitted],
  order: [Size],
  loops: [List<Step>],
  found: [List<Link>],
  links: [Link],
  scene: Scene,
) {
  require are_links_of(links, scene) and layers.size == order.size
  require every i, layer in layers {
    scene.parts.get(order[i]) == layer.part and layer.is_in_loop == is_caught(order[i], found)
  }

  require every link in links { keeps(order, link.under, link.over) or is_named(link, found) }
  require every link in links {
    is_named(link, found)
      == is_quoted(scene.rulings[link.rule], scene.parts[link.under], scene.parts[link.over], loops)
  }

  claim breaks_no_rule_silently(layers, loops, scene.rulings, scene.facing)

  prove every later in 0..layers.size {
    every earlier in 0..=later {
      every rule, ruling in scene.rulings {
        link = Link { under: order[later], over: order[earlier], rule }
        if demands(ruling, scene.facing, layers[later].part, layers[earlier].part) {
          links.has(link) and is_named(link, found)
        }
      }
    }
  }
}

proof fn order_of_parts_is_ignored(scene: Scene, other: Scene, loops: [List<Step>]) {
  require identical(scene.rulings, other.rulings) and scene.facing == other.facing
  require every part: Part { scene.parts.has(part) == other.parts.has(part) }
  require scene.is_reported_by(loops)
  claim other.is_reported_by(loops)
}

proof fn reordered(before: [(Tag, Part)], order: [Size], after: [(Tag, Part)]) {
  require is_permutation(order, range_list(0, before.size))
  require after.size == order.size and every i, at in order { before.get(at) == after[i] }
  claim is_permutation(after, before)

  prove identical(after, order.map(at => name_at(before, at)))
  prove identical(before, range_list(0, before.size).map(at => name_at(before, at)))
}

spec fn name_at(names: [(Tag, Part)], at: Int) -> (Tag, Part) { names.get(at) else ("NONE", :hat) }

proof fn marks_are_ignored(fitted: [Fitted], listed: [Fitted], pieces: [Piece], facing: Facing) {
  require are_among(listed, fitted) and are_among(fitted, listed)
  require every layer in fitted { is_fitted_from(layer, pieces, facing) }
  require has_every_layer(fitted, pieces, facing)
  claim every layer in listed { is_fitted_from(layer, pieces, facing) }
  claim has_every_layer(listed, pieces, facing)
}

proof fn names_are_kept(unsorted: [Fitted], fitted: [Fitted], layers: [Fitted], hidden: [Fitted]) {
  require is_permutation(fitted, unsorted)
  require identical(hidden, fitted.filter(layer => layer.fit is :hidden(_)))
  require is_permutation(
    layers.map(name_of),
    fitted.filter(layer => layer.fit is not :hidden(_)).map(name_of),
  )

  claim is_permutation((layers + hidden).map(name_of), unsorted.map(name_of))

  shown = fitted.filter(layer => layer.fit is not :hidden(_))
  prove is_permutation(shown + hidden, unsorted)
  permutation_map(shown + hidden, unsorted, name_of)
  map_join(shown, hidden, name_of)
}

proof fn hiding_buries_nothing(layers: [Fitted]) {
  require not buries_an_item(layers)
  claim not buries_an_item(layers.filter(layer => layer.fit is not :hidden(_)))
  decreases layers.size

  if layers.size > 0 { hiding_buries_nothing(layers[..layers.size - 1]) }
}

proof fn burying_goes_by_names(usual: [Fitted], layers: [Fitted]) {
  require not buries_an_item(usual)
  claim if layers.map(name_of) == usual.map(name_of) { not buries_an_item(layers) }
}
