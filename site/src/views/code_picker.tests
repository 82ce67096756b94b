import test_tabs { BrowserTab, role }
import ../browsing { open_study }
import ../rules/fixture { paste }
import ../rules/study { Study }

with test_tabs

fn open_picker(code_count: Int) -> BrowserTab {
  var study = Study("Rows")
  _ = paste(edit study, "Di", "I: Why?\nDi: Rent.")
  for number in 0..code_count { _ = study.add_code("Code {number}") }
  tab = open_study(study)
  tab.click("Di, turn 2")
  tab.click("Code this whole turn")
  tab
}

fn row_heights(tab: BrowserTab) -> List<F64> {
  tab.bounding_boxes(role(:option)).map(box => box.height.round())
}

test "two codes' rows are as high as twenty's" {
  usual = row_heights(open_picker(20))[0]
  expect row_heights(open_picker(2)) == [usual, usual]
}
