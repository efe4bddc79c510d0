import random
import test_tabs { BrowserTab, css, open_tab }
import ../player { choose_house, open_game }

with test_tabs

fn caption(tab: BrowserTab) -> List<Text> { tab.texts(css("figcaption > :not(.stars)")) }

// The house that's shown, the address, and any sentence about a missing house.
fn whereabouts(tab: BrowserTab) -> List<Text> {
  [caption(tab)[0], tab.address()] + tab.texts(css(".sheet p", showing: "no such house"))
}

test "a first visit names house 1 in the address" {
  expect whereabouts(open_game()) == ["1 Shipwright Lane", "/?house=1"]
}

test "a friend gets the house that was remembered, and a link doesn't change which that is" {
  tab = open_game()
  choose_house(tab, 7)
  tab.visit("/")
  expect whereabouts(open_tab(tab.address(), browser: "friend"))
    == ["7 Shipwright Lane", "/?house=7"]
  tab.visit("/?house=3")
  expect whereabouts(tab) == ["3 Shipwright Lane", "/?house=3"]
  tab.visit("/")
  expect whereabouts(tab) == ["7 Shipwright Lane", "/?house=7"]
}

test "an address that asks for a missing house is put right, and the briefing says so" {
  address = each("/?house=1000", "/?house=0", "/?house=boat")
  tab = open_game(address)
  expect whereabouts(tab)
    == ["1 Shipwright Lane", "/?house=1", "There’s no such house, so here’s number 1."]
  choose_house(tab, 7)
  tab.visit(address)
  expect whereabouts(tab)
    == ["7 Shipwright Lane", "/?house=7", "There’s no such house, so here’s number 7."]
  tab.click("Start pushing")
  tab.click("Pause")
  tab.click("Back to the workshop")
  expect whereabouts(tab) == ["7 Shipwright Lane", "/?house=7"]
}

test "a house's number is tidied without a word" {
  expect whereabouts(open_game("/?house=007")) == ["7 Shipwright Lane", "/?house=7"]
}

test "the house that was chosen is in the address, and is there at the next visit" {
  tab = open_game()
  choose_house(tab, 7)
  expect caption(tab) == ["7 Shipwright Lane", "6 turns"] and tab.address() == "/?house=7"
  expect tab.count(css("dialog")) == 0
  tab.visit("/")
  expect caption(tab) == ["7 Shipwright Lane", "6 turns"]
}

test "a link opens its house, unless there's no such house" {
  expect caption(open_game("/?house=999")) == ["999 Shipwright Lane", "8 turns"]
  expect caption(open_game(each("/?house=0", "/?house=1000", "/?house=boat")))[0]
    == "1 Shipwright Lane"
}

test "only a real house's number can be typed" {
  tab = open_game()
  tab.click("Choose a house")
  expect tab.is_disabled("Go there")
  tab.type(css("input"), "1000")
  expect tab.is_disabled("Go there")
  house = each(7, 221)
  tab.type(css("input"), "{house}")
  tab.press("enter")
  expect caption(tab)[0] == "{house} Shipwright Lane"
}

test "saved stars are shown, and a logbook that can't be read is passed over" {
  tab = open_game()
  tab.store(:local, "logbook", `{"best":[[1,{"stars":2,"thousandths_left":987}]]}`)
  expect tab.attribute(css("figcaption .stars"), "aria-label") == "2 stars"
  tab.store(:local, "logbook", `{"best":[[1,{"stars":9,"thousandths_left":987}]]}`)
  tab.reload()
  expect tab.attribute(css("figcaption .stars"), "aria-label") == "0 stars"
}

// What an address can ask for, and the house of that number if there is one.
table Link  | query: Str                    | house: House? | is_missing: Bool {
  first     | "?house=1"                    | 1             | false
  bare      | ""                            | none          | false
  padded    | "?house=007"                  | 7             | false
  doubled   | "?house=3&house=4"            | 3             | false
  last      | "?house=999"                  | 999           | false
  blank     | "?house="                     | none          | false
  unrelated | "?from=friend"                | none          | false
  zero      | "?house=0"                    | none          | true
  too_high  | "?house=1000"                 | none          | true
  negative  | "?house=-2"                   | none          | true
  fraction  | "?house=2.5"                  | none          | true
  word      | "?house=seven"                | none          | true
  huge      | "?house=99999999999999999999" | none          | true
}

type Move = choose_another | choose_same | choose_none | start | watch | reload

fn make(tab: BrowserTab, move: Move, house: House) {
  match move {
    :choose_another | :choose_same => choose_house(tab, house)
    :choose_none => {
      tab.click("Choose a house")
      tab.click("Close")
    }
    :start | :watch => {
      tab.click(if move == :start { "Start pushing" } else { "Watch it done" })
      tab.click("Pause")
      tab.click("Back to the workshop")
    }
    :reload => tab.reload()
  }
}

fn briefing_at(house: House, is_missing: Bool) -> List<Text> {
  var wanted: List<Text> = ["{house} Shipwright Lane", "/?house={house}"]
  if is_missing {
    wanted.push("There’s no such house, so here’s number {house}.")
  }

  wanted
}

// The moves come round in turn, so each is made both with the sentence and without it.
test "whatever the player does, the address names the house that's shown" {
  set_time_limit(300s)
  tab = open_game()
  var rng = random.new(1), remembered: House = 1
  for index, link in Link.all {
    tab.visit("/{link.query}")
    var shown: House = link.house else remembered
    expect whereabouts(tab) == briefing_at(shown, link.is_missing)

    move = Move.all[index % Move.all.size]
    if move == :choose_another { shown = rng.between(1, 999) }
    if move is :choose_another | :choose_same { remembered = shown }
    make(tab, move, shown)
    expect whereabouts(tab) == briefing_at(shown, link.is_missing and move == :choose_none)
  }
}

test "putting the address right adds no step for Back" {
  tab = open_game("/?house=3")
  tab.visit("/{each(Link.bare, Link.padded, Link.too_high).query}")
  tab.back()
  expect whereabouts(tab) == ["3 Shipwright Lane", "/?house=3"]
}

test "going Back within the page doesn't leave the address on an earlier house" {
  tab = open_game("/?house=3")
  tab.visit("/?house=3#hall")
  choose_house(tab, 7)
  tab.back()
  expect whereabouts(tab) == ["7 Shipwright Lane", "/?house=7"]
}
