import ./item { Item }
import ./reading/id_line { id_line_text }
import ./reading/item_text { read_item }
import ./tag { Tag }
import ./wardrobe { Wardrobe }
import ./workshop/drafts { judge }
import ./workshop/opening_text { text_to_edit }

const pirate = "item XHAT Pirate hat\nslot head"
const straw = "item XHAT Straw hat\nslot head"

fn accepted(text: Str, revising: Tag?, wardrobe: Wardrobe) -> Item {
  :accepted(item, _) = judge(text, revising, wardrobe) else panic("the text was refused")
  item
}

fn made_from(text: Str) -> Item { accepted(text, none, Wardrobe()) }

fn holding(item: Item) -> Wardrobe {
  var wardrobe = Wardrobe()
  wardrobe.put(item)
  wardrobe
}

fn revised(item: Item, text: Str) -> Item { accepted(text, item.tag, holding(item)) }

fn complaint(item: Item, text: Str) -> Text {
  :refused(bad) = judge(text, item.tag, holding(item)) else return "none"
  "{bad.number}: {bad.message}"
}

// It was worked out separately. Browsers have to agree on it, whichever version of the page they
// have.
test "a text always gives the same id, and Edit shows it last" {
  expect id_from(pirate) == "E9XZO" and id_from("{pirate}\n") == "E9XZO"
  expect text_to_edit(made_from(pirate)) == "{pirate}\nid 58484154-E9XZO"
}

// At one chance in a million, their 50 million pairs would have about 50 matches.
test "similar texts seldom have the same id" {
  ids = Set.of(List.filled_by(10_000, number => id_from("{pirate} # {number}")))
  expect ids.size > 10_000 - 20
}

type Handing = rewrite | add_a_line | copy_to_another_browser
type Handings = List<Handing> where it.size <= 12

test "an item stays itself, however it's revised and passed on" (steps: Handings, is_old: Bool) {
  first = if is_old { read_item(pirate) } else { made_from(pirate) }
  var item = copy first
  for number, step in steps {
    item = match step {
      :rewrite => revised(item, "item XHAT Hat {number}\nslot head")
      :add_a_line => revised(item, "{text_to_edit(item)}\nhide ears\n")
      :copy_to_another_browser => made_from(text_to_edit(item))
    }

    expect item.id == first.id and complaint(first, text_to_edit(item)) == "none"
    expect text_to_edit(item).lines().count(line => line.starts_with("id ")) == 1
  }
}

test "a text that's given another tag starts another item" {
  template = each(made_from(pirate), read_item(pirate))
  retagged = text_to_edit(template).replace("XHAT", "XCAP")
  (one, other) = (made_from(retagged), made_from(retagged.replace("Pirate", "Felt")))
  expect are_different(one.id, other.id)
  expect made_from(text_to_edit(one)).id == one.id
}

test "Edit refuses a different item's text, and an id that's damaged" {
  (ours, theirs) = (made_from(straw), text_to_edit(made_from(pirate)))
  expect complaint(ours, theirs)
    == "3: This is the text of a different item that's also tagged XHAT."
  expect complaint(ours, "{theirs}\n{id_line_text("XHAT", ours.id)}")
    == "4: This text has the ids of two different items."
  expect complaint(ours, theirs.first_bytes(theirs.size - 1)).starts_with("3: This id is damaged.")
}

// Otherwise it would start to refuse the codes of copies that were made before there were ids.
test "an item that has no id never gains one" {
  expect revised(read_item(pirate), text_to_edit(made_from(pirate))).id is none
  hood = "item HOOD Hood\nslot head"
  expect text_to_edit(read_item(hood)) == hood
  expect revised(read_item(hood), "{hood}\n{id_line_text("HOOD", id_from(hood))}").id is none
}
