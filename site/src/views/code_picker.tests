import test_tabs { BrowserTab, role }
import ../browsing { open_study, open_whole_turn }
import ../rules/fixture { paste }
import ../rules/study { Study }

with test_tabs

fn open_picker(code_count: Int) -> BrowserTab {
  var study = Study("Rows")
  _ = paste(edit study, "Di", "I: Why?\nDi: Rent.")
  for number in 0..code_count { _ = study.add_code("Code {number}") }
  tab = open_study(study)
  open_whole_turn(tab, "Di, turn 2")
  tab
}

fn row_heights(tab: BrowserTab) -> List<F64> {
  tab.bounding_boxes(role(:option)).map(box => box.height.round())
}

test "two codes' rows are as high as twenty's" {
  usual = row_heights(open_picker(20))[0]
  expect row_heights(open_picker(2)) == [usual, usual]
}

test "every kind of row keeps its height, however few a search leaves" {
  tab = open_picker(22)
  usual = row_heights(tab)[0]
  for (typed, rows) in [("Code 1", 11), ("Code 2", 3), ("ode 3", 2), ("Code 3", 1), ("New", 1)] {
    tab.type("Find or make a code", typed)
    expect row_heights(tab) == List.filled(rows, usual)
  }
}
