// The wardrobe and the rules that the studio works with.
import ../catalog
import ../rules/figure { Figure, dress }
import ../rules/outfit { Outfit }
import ../rules/rulebook { Rulebook }

pub live body = catalog.body()
pub live wardrobe = catalog.stock()

pub fn figure_in(outfit: Outfit) -> Figure { dress(@body, outfit, @wardrobe, Rulebook {}) }
