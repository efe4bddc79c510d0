// Steps and questions that the page tests share.
import test_tabs {
  BoundingBox, BrowserTab, TestColor, becomes_true, css, open_blank_tab, open_tab, wait,
}
import ./first_house { Turn }
import ./rules/hull { Hull }
import ./rules/samples { good_helm }
import ./rules/voyage { Voyage }

pub const picture = css("canvas")

// At ten frames a second, each frame is six ticks of the game.
pub fn open_game(address: Str = "/") -> BrowserTab {
  tab = open_tab(address)
  tab.set_frame_rate(10)
  tab
}

// Buttons have larger words on a touch screen.
pub fn open_phone() -> BrowserTab {
  tab = open_blank_tab()
  tab.add_touch_screen()
  tab.visit("/")
  tab.set_frame_rate(10)
  tab
}

pub fn start_pushing(address: Str = "/") -> BrowserTab {
  tab = open_game(address)
  tab.click("Start pushing")
  tab
}

// The first twelve houses each have a button, and any other's number is typed.
pub fn choose_house(tab: BrowserTab, house: Int) {
  tab.click("Choose a house")
  if house <= 12 {
    tab.click(css(".houses button:nth-child({house})"))
  } else {
    tab.type(css("input"), "{house}")
    tab.press("enter")
  }
}

pub fn hold_space(tab: BrowserTab, time: Duration) {
  tab.key_down("space")
  wait(time)
  tab.key_up("space")
}

// The ways to hold the button. The pointers press a spot that no card or dialog covers, unless
// they're given another.
pub type Grip = key | mouse | finger

pub fn take_hold(tab: BrowserTab, grip: Grip, at: (F64, F64) = (1100.0, 400.0)) {
  match grip {
    :key => tab.key_down("space")
    :mouse => {
      tab.point_at(picture, at.0, at.1)
      tab.pointer_down()
    }
    :finger => tab.finger_down(picture, at.0, at.1)
  }
}

pub fn let_go(tab: BrowserTab, grip: Grip) {
  match grip {
    :key => tab.key_up("space")
    :mouse => tab.pointer_up()
    :finger => tab.finger_up()
  }
}

// A point of the window, and so of the picture, which fills it.
pub fn middle_of(box: BoundingBox) -> (F64, F64) {
  (box.x + box.width / 2.0, box.y + box.height / 2.0)
}

pub fn doing(tab: BrowserTab) -> Text { tab.texts(css(".prompt strong")).join("") }
pub fn prompt(tab: BrowserTab) -> Text { tab.texts(css(".prompt > *")).join(" / ") }
pub fn modes(tab: BrowserTab) -> List<Text> { tab.texts(css(".modes p")) }
pub fn figures(tab: BrowserTab) -> List<Text> { tab.texts(css(".figures dd")) }
pub fn hull_and_leaks(tab: BrowserTab) -> List<Text> { figures(tab)[..2] }

// The labels of the buttons that have these words.
pub fn offers(tab: BrowserTab, words: Str) -> List<Text> {
  tab.texts(css("button", showing: words))
}

// The buttons at the foot of a card.
pub fn choices(tab: BrowserTab) -> List<Text> { tab.texts(css(".sheet > footer > button")) }

pub fn tells_of_failed_save(tab: BrowserTab) -> Bool {
  tab.is_visible("Your changes couldn't be saved on this device.")
}

// The boat's x and y in centimeters and its angle in degrees, as the floor plan shows them.
pub fn boat_on_plan(tab: BrowserTab) -> (Int, Int, Int) {
  transform = tab.attribute(css(".floor-plan .boat"), "transform") else panic("there's no boat")
  numbers =
    transform.replace("(", " ").replace(")", " ").words().list().filter_map(word => word.to_int())
  (numbers[0], numbers[1], numbers[2])
}

pub fn take_turns(tab: BrowserTab, turns: [Turn]) {
  for (push, hold) in turns {
    wait(push)
    hold_space(tab, hold)
  }
}

// Takes the turns that are left, and pushes on until the inspection.
pub fn finish_haul(tab: BrowserTab, turns: [Turn]) {
  take_turns(tab, turns)
  expect becomes_true(30s, () => tab.is_visible("Launch her"))
}

pub fn haul_out(tab: BrowserTab, turns: [Turn]) {
  tab.click("Start pushing")
  finish_haul(tab, turns)
}

pub fn start_dry_run(turn: Str, address: Str = "/") -> BrowserTab {
  tab = open_game(address)
  tab.click("Dry run")
  tab.click(turn)
  tab
}

// Pushes on to the end of a dry run, and reads its report's heading, figures and rings.
pub fn finish_dry_run(tab: BrowserTab, turns: [Turn]) -> List<Text> {
  take_turns(tab, turns)
  expect becomes_true(30s, () => tab.is_visible("Again"))
  tab.texts(css(".sheet :is(h2, dd, li)"))
}

// Sails this hull by the rules alone, and makes the same presses on the page, a frame at a time.
pub fn sail_home(tab: BrowserTab, hull: Hull) -> Voyage {
  goals = ["buoy 1 of 3", "buoy 2 of 3", "buoy 3 of 3", "the jetty"]
  var voyage = Voyage.launch(hull)
  while voyage.outcome == :afloat {
    expect tab.texts(css(".map p")) == ["Make for {goals[voyage.marks_reached]}"]
    pressed = good_helm(voyage)
    if pressed == :down and voyage.helm is none { tab.key_down("space") }
    if pressed == :up and voyage.helm is not none { tab.key_up("space") }
    wait(100ms)
    for _ in 0..6 { voyage.step(pressed) }
  }

  if voyage.helm is not none { tab.key_up("space") }
  voyage
}

pub type Stuff = yellow_chalk | wood | water | plaster | earth | other

// What the canvas shows at a pixel, judged by its color.
pub fn stuff_at(tab: BrowserTab, x: F64, y: F64) -> Stuff {
  TestColor { r, g, b, .. } = tab.color_at(picture, x, y)
  if (r, g, b) == (0xef, 0xe2, 0xc6) { return :plaster }
  if r > 245 and g > 205 and b < 110 { return :yellow_chalk }
  if r < 70 and g < 60 and b < 60 { return :earth }
  if r > b + 60 and g > b + 20 { return :wood }
  if b > r + 40 { :water } else { :other }
}
