// A share code names each color by its `mark`. Rows may be added anywhere, but a mark that has
// been used must keep its meaning.

pub table Dye | mark: u8 | color: Literal {
  crimson     | '0'      | "#c8434b"
  ginger      | '1'      | "#df7a3a"
  gold        | '2'      | "#edbe55"
  moss        | '3'      | "#5f9150"
  teal        | '4'      | "#35979a"
  sky         | '5'      | "#7db4e0"
  indigo      | '6'      | "#4a55a2"
  plum        | '7'      | "#85509a"
  rose        | '8'      | "#e893a8"
  linen       | '9'      | "#efe4cd"
  silver      | 'A'      | "#b4bdc9"
  walnut      | 'B'      | "#855538"
  charcoal    | 'C'      | "#494656"
}

pub table Skin | mark: u8 | color: Literal {
  ivory        | '0'      | "#fbdfc8"
  sand         | '1'      | "#f1c39b"
  honey        | '2'      | "#d99f6c"
  bronze       | '3'      | "#b0744a"
  umber        | '4'      | "#80523a"
  goblin       | '5'      | "#a3c47c"
}
