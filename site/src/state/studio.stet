// The wardrobe and the rules that the studio works with. The artist's changes to them are kept in
// this browser.
import storage
import ../catalog
import ../rules/figure { Figure, dress }
import ../rules/item { Rule }
import ../rules/outfit { Outfit }
import ../rules/rulebook { RuleId, Rulebook }
import ../rules/survey { Misfit, survey_wardrobe }

live saved_rules = storage.slot("rules", Rulebook {})

pub live body = catalog.body()
pub live wardrobe = catalog.stock()

pub fn figure_in(outfit: Outfit) -> Figure { dress(@body, outfit, @wardrobe, @saved_rules.value) }

pub fn misfits() -> List<Misfit> { survey_wardrobe(@body, @wardrobe, @saved_rules.value) }

pub fn add_rule(rule: Rule) { @saved_rules.change(it => it.add(rule)) }

pub fn remove_rule(rule: Rule) { @saved_rules.change(it => it.remove(rule)) }

pub fn switch_rule(id: RuleId, is_on: Bool) { @saved_rules.change(it => it.switch(id, is_on)) }
