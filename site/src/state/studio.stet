// The wardrobe and the rules that the studio works with: the built-in ones, and the artist's
// changes to them.
import ../catalog
import ../rules/item { Rule }
import ../rules/layers/figure { Figure, dress }
import ../rules/layers/rulebook { RuleId }
import ../rules/outfit { Outfit }
import ../rules/wardrobe { Wardrobe }
import ../rules/workshop/restocking { restock }
import ./saves

pub live body = catalog.body()
pub live stock = catalog.stock()
live restocked = restock(@stock, saves.items)
pub live wardrobe = @restocked.wardrobe
pub live unreadable_tags = @restocked.unreadable_tags
pub live rulebook = saves.rulebook

pub fn figure_in(outfit: Outfit) -> Figure { figure_from(@wardrobe, outfit) }

pub fn figure_from(source: Wardrobe, outfit: Outfit) -> Figure {
  dress(@body, outfit, source, @rulebook)
}

pub fn add_rule(rule: Rule) { saves.change_rules(it => it.add(rule)) }

pub fn remove_rule(rule: Rule) { saves.change_rules(it => it.remove(rule)) }

pub fn switch_rule(id: RuleId, is_on: Bool) { saves.change_rules(it => it.switch(id, is_on)) }
