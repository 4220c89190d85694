// Outfits to start from. They're kept as share codes, so they also show that old codes still work.

pub data Example { key name: Text, shows: Text, code: Text }

pub const all: List<Example> = [
  Example {
    name: "Lamplighter",
    shows: "Tucked hair, a cape and full hands",
    code: "SKIN1-LONG1-HOOD3-TUNC9-TROUC-BOOTB-CAPE3-BELTB-LAMP2-SWRD2-86",
  },
  Example {
    name: "Knight",
    shows: "A helm hides the hair",
    code: "SKIN3-CURLC-HELM0-TUNC6-PLATA-TROUC-BOOTA-CAPE0-GAUNA-SWRD2-SHLD6-75",
  },
  Example {
    name: "Wizard",
    shows: "A hat flattens it",
    code: "SKIN0-LONGA-WIZD6-BERDA-ROBE6-SHOE0-SASH2-STAF5-BOOK0-11",
  },
  Example {
    name: "Pirate",
    shows: "Shirt into trousers into boots",
    code: "SKIN4-PONY0-PTCHC-SAIL5-JERKB-TROU6-BOOTC-SASH0-CHSTB-34",
  },
  Example {
    name: "Acolyte",
    shows: "Alternates that nobody has drawn",
    code: "SKIN2-BRAD2-HOOD9-ROBE4-SHOEB-AMUL4-LAMP2-53",
  },
  Example {
    name: "Ranger",
    shows: "Two rules clash, at the back",
    code: "SKIN5-CROPB-TUNC3-JERKB-TROUC-BOOTB-FURSC-GLOVB-BOWSB-QUIVB-33",
  },
  Example {
    name: "Herald",
    shows: "Three rules run in a loop",
    code: "SKIN3-CURLB-CRWN4-TUNC5-TABD6-TROU9-SHOE6-SCRF2-SASH7-STAF2-50",
  },
]
