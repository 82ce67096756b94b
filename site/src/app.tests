import test_tabs { css, open_tab }
import ./browsing { open_small_study }

with test_tabs

test "a first visit shows the sample" {
  tab = open_tab("/")
  expect tab.texts(css(".reader h2")) == ["Amara, ward nurse"]
  expect tab.count(css(".interviews li")) == 6
}

test "a transcript shows its speakers, its codes and where they overlap" {
  tab = open_small_study()
  expect tab.texts(css(".margin-note .code-chip")) == ["Rent", "Bills", "Sleep", "Loneliness"]
  expect tab.texts(css(".stripe .stripe")) == ["keep me awake.", "feel lonely"]
  expect tab.count(css(".turn.uncounted")) == 2
}

test "the list shows where each interview is coded, and Back returns to the last one" {
  tab = open_small_study()
  expect tab.texts(css(".interviews small")) == ["4 passages", "2 passages", "0 passages"]

  // "And you?" and "My landlord wants more. " come before "I sleep well."
  last_bar = css(".interviews li:nth-child(2) rect:last-of-type")
  expect (tab.attribute(last_bar, "x"), tab.attribute(last_bar, "width")) == ("32", "13")
  tab.click("Bo by phone")
  expect tab.texts(css(".reader h2")) == ["Bo by phone"]
  tab.back()
  expect tab.texts(css(".reader h2")) == ["Ana at home"]
}

test "every screen fits a phone" {
  tab = open_tab("/")
  tab.resize(390, 800)
  for screen in ["Themes", "Overlaps", "Participants", "Transcripts"] {
    tab.click(css("[role=tab]", text: screen))
    expect not tab.overflows_horizontally(css("html"))
    expect tab.bounding_box(css(".sheet-of-paper")).width > 350.0
  }
}

test "no screen panics when it's used at random" {
  set_time_limit(3m)
  tab = open_small_study(screen: each("transcripts", "themes", "overlaps", "participants"))
  tab.run_random_steps(60)
}
