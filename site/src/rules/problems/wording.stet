// The phrases that the page and its exports share.
import ../layers/figure { Step }
import ../layers/rulebook { Ruling }
import ../rig { Facing }

pub fn step_sentence(step: Step) -> Text {
  "{step.ruling.author} puts {step.part.label()} {step.relation.name} {step.other.label()}."
}

pub fn ruling_sentence(ruling: Ruling) -> Text {
  rule = ruling.id.rule
  others = rule.others.map(other => other.label()).join(", ")
  scope: Text = if rule.facings == Facing.all {
    ""
  } else {
    ", facing {facings_in_words(rule.facings)}"
  }

  "{ruling.author} puts {rule.part.label()} {rule.relation.name} {others}{scope}."
}

pub fn facings_in_words(facings: [Facing]) -> Text {
  if facings.size == Facing.all.size {
    "all directions"
  } else {
    facings.map(facing => facing.name).join(", ")
  }
}

pub fn with_facings(sentences: [Text], facings: [Facing]) -> Text {
  "{sentences.join(" ")} ({facings_in_words(facings)})"
}

pub fn in_words(names: [Text]) -> Text {
  if names.size < 2 { return names.join("") }
  "{names[..names.size - 1].join(", ")} and {names[names.size - 1]}"
}

// One titled part of a text export.
pub fn section(title: Str, lines: [Text]) -> Text {
  if lines.is_empty() { "\n{title}: none\n" } else { "\n{title}:\n  {lines.join("\n  ")}\n" }
}
