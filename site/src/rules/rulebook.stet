// The layering rules that bear on an outfit: those of its items, and those that the artist added.
import json { Json }
import ./fitting { Piece }
import ./item { Rule }
import ./outfit { Tag }

// `owner` is the item that the rule comes with, or none for one of the artist's own.
pub data RuleId { owner: Tag?, rule: Rule }
pub RuleId is Json

pub data Ruling { id: RuleId, author: Text, is_on: Bool }

pub data Rulebook { added: List<Rule> = [], switched_off: List<RuleId> = [] }
pub Rulebook is Json

pub fn Rulebook.rulings(self, pieces: [Piece]) -> List<Ruling> {
  own = @added.map(rule => @ruling(RuleId { owner: none, rule }, "Your rule"))
  own + pieces.flat_map(piece => {
    piece.item.rules.map(rule => @ruling(RuleId { owner: piece.item.tag, rule }, piece.item.name))
  })
}

fn Rulebook.ruling(self, id: RuleId, author: Str) -> Ruling {
  Ruling { id, author, is_on: not @switched_off.has(id) }
}

pub fn Rulebook.add(edit self, rule: Rule) {
  if not @added.has(rule) { @added.push(rule) }
  @switch(RuleId { owner: none, rule }, true)
}

pub fn Rulebook.remove(edit self, rule: Rule) {
  @added.retain(other => other != rule)
  @switch(RuleId { owner: none, rule }, true)
}

pub fn Rulebook.switch(edit self, id: RuleId, is_on: Bool) {
  @switched_off.retain(other => other != id)
  if not is_on { @switched_off.push(id) }
}
