import test_tabs { BrowserTab, css }
import ../player { open_game }

with test_tabs

fn caption(tab: BrowserTab) -> List<Text> { tab.texts(css("figcaption > :not(.stars)")) }

test "the house that was chosen is in the address, and is there at the next visit" {
  tab = open_game()
  tab.click("Choose a house")
  tab.click(css(".houses button:nth-child(7)"))
  expect caption(tab) == ["7 Shipwright Lane", "6 turns"] and tab.address() == "/?house=7"
  expect tab.count(css("dialog")) == 0
  tab.visit("/")
  expect caption(tab) == ["7 Shipwright Lane", "6 turns"]
}

test "a link opens its house, unless there's no such house" {
  expect caption(open_game("/?house=999")) == ["999 Shipwright Lane", "8 turns"]
  expect caption(open_game(each("/?house=0", "/?house=1000", "/?house=boat")))[0]
    == "1 Shipwright Lane"
}

test "only a real house's number can be typed" {
  tab = open_game()
  tab.click("Choose a house")
  expect tab.is_disabled("Go there")
  tab.type(css("input"), "1000")
  expect tab.is_disabled("Go there")
  tab.type(css("input"), "221")
  tab.press("enter")
  expect caption(tab)[0] == "221 Shipwright Lane"
}

test "saved stars are shown, and a logbook that can't be read is passed over" {
  tab = open_game()
  tab.store(:local, "logbook", `{"best":[[1,{"stars":2,"thousandths_left":987}]]}`)
  expect tab.attribute(css("figcaption .stars"), "aria-label") == "2 stars"
  tab.store(:local, "logbook", `{"best":[[1,{"stars":9,"thousandths_left":987}]]}`)
  tab.reload()
  expect tab.attribute(css("figcaption .stars"), "aria-label") == "0 stars"
}
