// Reports whose items have a second line, as a clerk sees them.
import test_tabs { BrowserTab, css }
import ./helpers { click_line, mark, open_pasted, tags, with_vendors }

with test_tabs

test "the key 9 marks a second line, and lines of its shape follow" {
  tab = open_pasted(with_vendors)
  for i, role in ["header", "header", "header", "heading", "detail"] { mark(tab, i + 1, role) }

  click_line(tab, 7)
  tab.press("9")
  mark(tab, 13, "total")
  expect tab.texts(css(".line.role-second_line .line-number")) == ["7", "9", "12"]
  expect tab.texts(css(".line.unrecognized .line-number")) == ["6", "10"]
}
