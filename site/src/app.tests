import test_tabs { css, in_row, open_tab }
import ./browsing { open_small_study, pick_theme, tree_rows }

with test_tabs

test "a first visit shows the sample" {
  tab = open_tab("/")
  expect tab.texts(css(".reader h2")) == ["Amara, ward nurse"]
  expect tab.count(css(".interviews li")) == 6
}

test "a transcript shows its speakers, its codes and where they overlap" {
  tab = open_small_study()
  expect tab.texts(css(".margin-note .code-chip")) == ["Rent", "Bills", "Sleep", "Loneliness"]
  expect tab.texts(css(".stripe .stripe")) == ["keep me awake.", "feel lonely"]
  expect tab.count(css(".turn.uncounted")) == 2
}

test "the list shows where each interview is coded, and Back returns to the last one" {
  tab = open_small_study()
  expect tab.texts(css(".interviews small")) == ["4 passages", "2 passages", "0 passages"]

  // "And you?" and "My landlord wants more. " come before "I sleep well."
  last_bar = css(".interviews li:nth-child(2) rect:last-of-type")
  expect (tab.attribute(last_bar, "x"), tab.attribute(last_bar, "width")) == ("32", "13")
  tab.click("Bo by phone")
  expect tab.texts(css(".reader h2")) == ["Bo by phone"]
  tab.back()
  expect tab.texts(css(".reader h2")) == ["Ana at home"]
}

// Ana's Sleep passage runs over the question "Do you feel lonely?".
test "no screen quotes the question inside a passage" {
  tab = open_small_study(screen: "themes")
  quote = "keep me awake. […] No. I nap at the café."
  pick_theme(tab, "Sleep")
  expect tab.texts(css("blockquote")) == [quote, "I sleep well."]
  tab.click("Split")
  expect tab.texts(css(".passage-card p span")) == [quote, "I sleep well."]
  tab.click("Cancel")
  tab.click("Participants")
  tab.click("Ana on Sleep: 1")
  expect tab.texts(css("blockquote")) == [quote]
  tab.click("Overlaps")
  expect tab.texts(css("blockquote")) == ["… the bills keep me awake."]
}

test "the counts follow an edit of who the speakers are" {
  tab = open_small_study()
  tab.click("Edit")
  tab.type("Role of Interviewer", "Participant")
  tab.type("Name of Interviewer", "ANA")
  tab.click("Save")
  expect tree_rows(tab) == ["Money 2", "Rent 2", "Bills 1", "Sleep 2", "Loneliness 1"]
  tab.click("Edit")
  tab.type("Role of Ana", "Interviewer")
  tab.click("Save")
  expect tree_rows(tab) == ["Money 1", "Rent 1", "Bills 0", "Sleep 2", "Loneliness 1"]
}

test "every screen fits a phone" {
  tab = open_tab("/")
  tab.resize(390, 800)
  for screen in ["Themes", "Overlaps", "Participants", "Transcripts"] {
    tab.click(css("[role=tab]", text: screen))
    expect not tab.overflows_horizontally(css("html"))
    expect tab.bounding_box(css(".sheet-of-paper")).width > 350.0
  }
}

test "no screen panics when it's used at random" {
  set_time_limit(3m)
  tab = open_small_study(screen: each("transcripts", "themes", "overlaps", "participants"))
  tab.run_random_steps(60)
}

type Unsaved = nothing | transcript | piles | failed_save

test "the browser asks before a reload just when there's work that it would lose" {
  set_time_limit(2m)
  tab = open_small_study()
  unsaved = each(Unsaved.all)
  match unsaved {
    :nothing | :transcript => {
      tab.click("Add a transcript")
      tab.type(css("textarea"), "I: Why?\nDi: Rent.")
      if unsaved == :nothing { tab.click("Add interview") } else { tab.press("escape") }
    }
    :piles => {
      pick_theme(tab, "Rent")
      tab.click("Split")
      tab.click(in_row("The rent is high", "Pile 1"))
    }
    :failed_save => {
      tab.set_storage_full(true)
      pick_theme(tab, "Rent")
      tab.click("Add a memo")
      tab.back()
    }
  }

  tab.reload()
  expect tab.browser_messages().join("|") == if unsaved == :nothing { "" } else { "Leave site?" }
}
