import test_tabs { css, open_tab, wait }

with test_tabs

test "a boat that nobody pivots is shaved by the first wall" {
  tab = open_tab("/")
  tab.set_frame_rate(10)
  tab.click("Start pushing")
  wait(5s)
  expect tab.texts(css("p")) == ["1000"]
  wait(3s)
  expect tab.texts(css("p")) != ["1000"]
}
