type Few = Size where it < 6

// Each layer belongs to a different item.
const separate: List<Tag> = ["AAAA", "BBBB", "CCCC", "DDDD", "EEEE", "FFFF"]

fn links_of(pairs: [(Few, Few)]) -> List<Link> {
  List.filled_by(pairs.size, rule => Link { under: pairs[rule].0, over: pairs[rule].1, rule })
}

fn named_rules(pairs: [(Few, Few)]) -> List<List<Size>> {
  arrange(separate, links_of(pairs)).loops.map(found => found.map(link => link.rule).sorted())
}

test "with no links, the usual order holds" {
  expect arrange(separate[..0], []).order.is_empty()
  expect arrange(separate[..3], []).order == [0, 1, 2]
}

test "a link lifts a layer just as far as it has to go" {
  expect arrange(separate[..5], links_of([(3, 1)])).order == [0, 2, 3, 1, 4]
}

test "a loop is named without the links that only touch it" {
  expect named_rules([(0, 1), (1, 2), (2, 3), (3, 1), (3, 4)]) == [[1, 2, 3]]
}

test "loops that share a link are all named" {
  expect named_rules([(0, 1), (1, 0), (1, 2), (2, 0)]) == [[0, 1], [0, 2, 3]]
  expect named_rules([(0, 1), (0, 1), (1, 0)]) == [[0, 2], [1, 2]]
}

test "an order is always found, and the named links are those in a loop" (pairs: List<(Few, Few)>) {
  var reaches = [[false; 6]; 6]
  for (under, over) in pairs { reaches[under][over] = true }
  for via in 0..6 {
    for from in 0..6 {
      for to in 0..6 {
        if reaches[from][via] and reaches[via][to] { reaches[from][to] = true }
      }
    }
  }

  links = links_of(pairs)
  ordering = arrange(separate, links)
  expect ordering.order.sorted() == [0, 1, 2, 3, 4, 5]
  for link in links {
    expect is_named(link, ordering.loops) == reaches[link.over][link.under]
  }
}
