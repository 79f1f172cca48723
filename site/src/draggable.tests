import test_tabs { css }
import ./page_helpers { open_still, text_of }

with test_tabs

test "only the main button takes hold of anything" {
  set_time_limit(120s)
  tab = open_still("/")
  for target in ["Hill A", css(".column:nth-child(3 of .column)"), "Temperature", css(".plot")] {
    before = text_of(tab, ".workspace")
    tab.right_click(target)
    expect text_of(tab, ".workspace") == before
    tab.click(target)
    expect text_of(tab, ".workspace") != before
  }
}
