import test_tabs { css }
import ../browsing { open_small_study, paste_into_empty_study }

with test_tabs

const field = "Search what participants said"

test "a search finds participants' sentences, each once, and opens one for coding" {
  tab = open_small_study()
  tab.type(field, "THE")
  expect tab.is_visible("2 sentences from 1 participant.")
  tab.type(field, "lonely")
  expect tab.is_visible("0 sentences from 0 participants.")
  tab.type(field, "cafe")
  expect tab.texts(css(".hits mark")) == ["café"]
  tab.click(css(".hits button"))
  expect tab.texts(css(".run.lit")) == ["I nap at the café."]
}

test "a search counts every sentence, and lists the first 100" {
  tab = paste_into_empty_study("Sam: Why? / Ana: The rent rose. / ".repeat(101))
  tab.type(field, "rent")
  expect tab.is_visible("101 sentences from 1 participant. These are the first 100.")
  expect tab.count(css(".hits li")) == 100
}
