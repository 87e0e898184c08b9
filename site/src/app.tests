import test_tabs { css, open_tab, role }

with test_tabs

test "the scale follows the paper, and is still there after a reload" {
  tab = open_tab("/")
  expect tab.attribute(role(:img, "The touch plan"), "viewBox") == "0 0 420 297"
  tab.type("Size", "A4")
  tab.type("Way round", "Portrait")
  tab.reload()
  expect tab.attribute(role(:img, "The touch plan"), "viewBox") == "0 0 210 297"

  // That leaves 160 mm for a stage of 9 m.
  expect tab.has_text(css("#scale"), "about 1:56.")
}
