// Steps that the page's tests share.
import test_tabs { BrowserTab, css }

// The figures on the valleys' and hills' handles, from left to right.
pub fn heights(tab: BrowserTab) -> Text { tab.texts(css(".handle:not(.catalyst) span")).join(" ") }

pub fn press_times(tab: BrowserTab, target: Str, key: Str, times: Int) {
  for _ in 0..times { tab.press_in(target, key) }
}
