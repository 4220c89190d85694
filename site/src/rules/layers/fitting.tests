import ../samples { hair_swapper, hood, long_hair, pieces_of, sample, sample_art }

const tuck = Request { asker: "HOOD", alternate: "tucked" }

// Returns what becomes of long hair, and which of its drawings is used.
fn hair_under(others: [Item], facing: Facing) -> (Fit, Text) {
  hair = fit_layers(pieces_of([long_hair()]) + pieces_of(others), facing)[0]
  (hair.fit, hair.shapes[0].path)
}

test "a hood swaps long hair for its tucked version" {
  expect hair_under([], :front) == (:plain, "plain")
  expect hair_under([hood()], :front) == (:swapped(tuck), "tucked")
}

test "an alternate is missing from each direction that it isn't drawn from" {
  expect hair_under([hood()], :back) == (:missing(tuck), "plain")
  expect hair_under([hair_swapper("RUFF", :neck, "pinned")], :front).0 is :missing(_)
}

test "two items may ask for one alternate, but not for different ones" {
  pin = Request { asker: "RUFF", alternate: "pinned" }
  expect hair_under([hood(), hair_swapper("SCRF", :neck, "tucked")], :front).0 == :swapped(tuck)
  expect hair_under([hood(), hair_swapper("RUFF", :neck, "pinned")], :front).0
    == :disputed([tuck, pin])
}

test "a dispute is noticed even if the layer has no plain art" {
  var hair = long_hair()
  hair.layers[0].plain = sample_art("plain", [])
  pieces = pieces_of([hair, hood(), hair_swapper("RUFF", :neck, "pinned")])
  expect fit_layers(pieces, :front)[0].fit is :disputed(_)
}

test "a hidden layer needs no alternate" {
  mask = Item { ..sample("MASK", :face, []), hides: [:back_hair] }
  expect hair_under([hood(), mask], :back).0 == :hidden("MASK")
}

test "an item doesn't hide or swap its own layers" {
  wig = Item { ..long_hair(), hides: [:back_hair], swaps: hood().swaps }
  expect fit_layers(pieces_of([wig]), :front)[0].fit == :plain
}

test "a layer shows the alternate that was asked for, and no other stands in for it" {
  var hair = long_hair()
  hair.layers[0].alternates["pinned"] = sample_art("pinned", Facing.all)
  ruff = hair_swapper("RUFF", :neck, "pinned")
  expect fit_layers(pieces_of([hair, ruff]), :front)[0].shapes[0].path == "pinned"
  expect fit_layers(pieces_of([hair, hood()]), :front)[0].shapes[0].path == "tucked"
  expect fit_layers(pieces_of([hair, hood()]), :back)[0].fit == :missing(tuck)
}

test "a layer with no plain art is listed only while an alternate gives it some" {
  var hair = long_hair()
  hair.layers[0].plain = sample_art("plain", [])
  expect fit_layers(pieces_of([hair]), :front).is_empty()
  expect fit_layers(pieces_of([hair, hood()]), :front).map(layer => layer.fit) == [:swapped(tuck)]
  expect fit_layers(pieces_of([hair, hood()]), :back).is_empty()
}
