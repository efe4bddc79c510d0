// Steps and questions that the page tests share.
import test_tabs { BrowserTab, becomes_true, css, open_tab, wait }

pub const picture = css("canvas")

// At ten frames a second, each frame is six ticks of the game.
pub fn open_game(address: Str = "/") -> BrowserTab {
  tab = open_tab(address)
  tab.set_frame_rate(10)
  tab
}

pub fn start_pushing(address: Str = "/") -> BrowserTab {
  tab = open_game(address)
  tab.click("Start pushing")
  tab
}

pub fn hold_space(tab: BrowserTab, time: Duration) {
  tab.key_down("space")
  wait(time)
  tab.key_up("space")
}

pub fn doing(tab: BrowserTab) -> Text { tab.texts(css(".prompt strong")).join("") }
pub fn figures(tab: BrowserTab) -> List<Text> { tab.texts(css(".figures dd")) }

// The boat's x and y in centimeters and its angle in degrees, as the floor plan shows them.
pub fn boat_on_plan(tab: BrowserTab) -> (Int, Int, Int) {
  transform = tab.attribute(css(".floor-plan .boat"), "transform") else panic("there's no boat")
  numbers =
    transform.replace("(", " ").replace(")", " ").words().list().filter_map(word => word.to_int())
  (numbers[0], numbers[1], numbers[2])
}

// The first house has its rings 660 cm east of the start, and then 640 cm north of that.
pub fn haul_out_of_first_house(second_turn_after: Duration = 5300ms) -> BrowserTab {
  tab = start_pushing()
  wait(5500ms)
  hold_space(tab, 2100ms)
  wait(second_turn_after)
  hold_space(tab, 2100ms)
  expect becomes_true(30s, () => tab.is_visible("Launch her"))
  tab
}
