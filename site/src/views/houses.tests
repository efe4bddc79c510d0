import test_tabs { BrowserTab, css, open_tab }
import ../player { open_game }

with test_tabs

fn caption(tab: BrowserTab) -> List<Text> { tab.texts(css("figcaption > :not(.stars)")) }

fn choose(tab: BrowserTab, house: House) {
  tab.click("Choose a house")
  tab.type(css("input"), "{house}")
  tab.press("enter")
}

// The house that's shown, the address, and any sentence about a missing house.
fn whereabouts(tab: BrowserTab) -> List<Text> {
  [caption(tab)[0], tab.address()] + tab.texts(css(".sheet p", showing: "no such house"))
}

test "a first visit names house 1 in the address" {
  expect whereabouts(open_game()) == ["1 Shipwright Lane", "/?house=1"]
}

test "a friend gets the house that was remembered, and a link doesn't change which that is" {
  tab = open_game()
  choose(tab, 7)
  tab.visit("/")
  expect whereabouts(open_tab(tab.address(), browser: "friend"))
    == ["7 Shipwright Lane", "/?house=7"]
  tab.visit("/?house=3")
  expect whereabouts(tab) == ["3 Shipwright Lane", "/?house=3"]
  tab.visit("/")
  expect whereabouts(tab) == ["7 Shipwright Lane", "/?house=7"]
}

test "an address that asks for a missing house is put right, and the briefing says so" {
  address = each("/?house=1000", "/?house=0", "/?house=boat")
  tab = open_game(address)
  expect whereabouts(tab)
    == ["1 Shipwright Lane", "/?house=1", "There’s no such house, so here’s number 1."]
  choose(tab, 7)
  tab.visit(address)
  expect whereabouts(tab)
    == ["7 Shipwright Lane", "/?house=7", "There’s no such house, so here’s number 7."]
  tab.click("Start pushing")
  tab.click("Pause")
  tab.click("Back to the workshop")
  expect whereabouts(tab) == ["7 Shipwright Lane", "/?house=7"]
}

test "a house's number is tidied without a word" {
  expect whereabouts(open_game("/?house=007")) == ["7 Shipwright Lane", "/?house=7"]
}

test "the house that was chosen is in the address, and is there at the next visit" {
  tab = open_game()
  tab.click("Choose a house")
  tab.click(css(".houses button:nth-child(7)"))
  expect caption(tab) == ["7 Shipwright Lane", "6 turns"] and tab.address() == "/?house=7"
  expect tab.count(css("dialog")) == 0
  tab.visit("/")
  expect caption(tab) == ["7 Shipwright Lane", "6 turns"]
}

test "a link opens its house, unless there's no such house" {
  expect caption(open_game("/?house=999")) == ["999 Shipwright Lane", "8 turns"]
  expect caption(open_game(each("/?house=0", "/?house=1000", "/?house=boat")))[0]
    == "1 Shipwright Lane"
}

test "only a real house's number can be typed" {
  tab = open_game()
  tab.click("Choose a house")
  expect tab.is_disabled("Go there")
  tab.type(css("input"), "1000")
  expect tab.is_disabled("Go there")
  tab.type(css("input"), "221")
  tab.press("enter")
  expect caption(tab)[0] == "221 Shipwright Lane"
}

test "saved stars are shown, and a logbook that can't be read is passed over" {
  tab = open_game()
  tab.store(:local, "logbook", `{"best":[[1,{"stars":2,"thousandths_left":987}]]}`)
  expect tab.attribute(css("figcaption .stars"), "aria-label") == "2 stars"
  tab.store(:local, "logbook", `{"best":[[1,{"stars":9,"thousandths_left":987}]]}`)
  tab.reload()
  expect tab.attribute(css("figcaption .stars"), "aria-label") == "0 stars"
}
