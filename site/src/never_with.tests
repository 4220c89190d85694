// The editor needs a real browser, so most of these tests run in Chromium and are given more time.
import test_tabs { BrowserTab, css, open_tab }
import ./app
import ./catalog

with test_tabs

test "no built-in item has the line" {
  expect catalog.stock().items.all((_, item) => item.never_with.is_empty())
  expect catalog.body().never_with.is_empty()
}

test "the workshop refuses a bad line by its number, and points out a tag that no item has" {
  set_time_limit(120s)
  tab = open_tab("/")
  tab.click("Edit Hood")
  expect tab.has_text(css("dialog dl"), "never with RUFF QUIV")
  hood = "item HOOD Hood\nslot head"
  for (line, complaint) in [
    ("never with", "Write “never with” and a tag or more, as in “never with RUFF”."),
    ("never with Ruff", "“Ruff” isn't a tag. A tag is four capitals, such as RUFF."),
    ("never with RUFFS", "“RUFFS” isn't a tag. A tag is four capitals, such as RUFF."),
    ("never with HOOD", "HOOD is this item's own tag."),
  ] {
    tab.type("Item text", "{hood}\n{line}\ndye moss")
    expect tab.texts(css(".mistake")) == ["Line 3: {complaint}"]
    expect tab.is_disabled("Save to wardrobe")
  }

  tab.type("Item text", "{hood}\nnever with RUFF")
  expect tab.count(css(".unknown-tags")) == 0
  tab.type("Item text", "{hood}\nnever with RUFF XCOL")
  expect tab.texts(css(".unknown-tags"))
    == ["No item here has the tag XCOL. That's fine if a teammate's item does."]
  expect tab.count(css(".mistake")) == 0 and not tab.is_disabled("Save to wardrobe")
}
