// The layering rules that bear on an outfit: those of its items, and those that the artist added.
import json { Json }
import ../item { Rule }
import ../tag { Tag }
import ./fitting { Piece }

// `owner` is the item that the rule comes with, or none for one of the artist's own.
pub data RuleId { owner: Tag?, rule: Rule }
pub RuleId is Json

pub data Ruling { id: RuleId, author: Text, is_on: Bool }

// The artist's own rules that are switched on.
pub fn added_among(rulings: [Ruling]) -> List<Ruling> {
  rulings.filter(it => it.is_on and it.id.owner is none)
}

pub fn switched_off_among(rulings: [Ruling]) -> List<Ruling> { rulings.filter(it => not it.is_on) }

pub data Rulebook { added: List<Rule> = [], switched_off: List<RuleId> = [] }
pub Rulebook is Json

// Whether this is one of the artist's rules, or comes with one of the pieces.
pub spec fn Rulebook.bears_on(self, id: RuleId, pieces: [Piece]) -> Bool {
  if id.owner is none { return @added.has(id.rule) }
  any piece in pieces { piece.item.tag == id.owner and piece.item.rules.has(id.rule) }
}

// No rule is left out or made up, and only the artist switches one off.
pub spec fn Rulebook.gives(self, rulings: [Ruling], pieces: [Piece]) -> Bool {
  (every id: RuleId {
    @bears_on(id, pieces) == any ruling in rulings { ruling.id == id }
  }) and (every ruling in rulings { ruling.is_on == not @switched_off.has(ruling.id) })
}

pub fn Rulebook.rulings(self, pieces: [Piece]) -> List<Ruling> {
  claim @gives(result, pieces)
  claim every ruling in result {
    if ruling.id.owner is some(tag) {
      any piece in pieces { piece.item.tag == tag and piece.item.name == ruling.author }
    }
  }

  own = @added.map(rule => @ruling(RuleId { owner: none, rule }, "Your rule"))
  own + pieces.flat_map(piece => {
    piece.item.rules.map(rule => @ruling(RuleId { owner: piece.item.tag, rule }, piece.item.name))
  })
}

fn Rulebook.ruling(self, id: RuleId, author: Str) -> Ruling {
  Ruling { id, author, is_on: not @switched_off.has(id) }
}

pub fn Rulebook.add(edit self, rule: Rule) {
  claim every other: Rule {
    @added.has(other) == (other == rule or (old @added).has(other))
  }

  claim @is_switched_like(old self, RuleId { owner: none, rule }, true)

  if not @added.has(rule) { @added.push(rule) }
  @switch(RuleId { owner: none, rule }, true)
}

pub fn Rulebook.remove(edit self, rule: Rule) {
  claim every other: Rule {
    @added.has(other) == (other != rule and (old @added).has(other))
  }

  claim @is_switched_like(old self, RuleId { owner: none, rule }, true)

  @added.retain(other => other != rule)
  @switch(RuleId { owner: none, rule }, true)
}

pub fn Rulebook.switch(edit self, id: RuleId, is_on: Bool) {
  claim @is_switched_like(old self, id, is_on) and @added == old @added

  @switched_off.retain(other => other != id)
  if not is_on { @switched_off.push(id) }
}

// Whether one rule is now on or off as asked, and every other is as it was.
spec fn Rulebook.is_switched_like(self, earlier: Rulebook, id: RuleId, is_on: Bool) -> Bool {
  every other: RuleId {
    @switched_off.has(other)
      == if other == id { not is_on } else { earlier.switched_off.has(other) }
  }
}
