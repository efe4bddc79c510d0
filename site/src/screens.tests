// The way to each screen of house 1, from a fresh page.
import test_tabs { BrowserTab, becomes_true, css, open_blank_tab, wait }
import ./first_house { clean_haul, leaky_haul, turn_from_run_up }
import ./player { doing, sail_home, take_turns }
import ./rules/hull { Hull }

pub type Screen =
  | briefing
  | watching
  | briefing_after_watching
  | turn_list
  | dry_run
  | report
  | hauling
  | pause
  | clean_inspection
  | sailing
  | home_verdict
  | leaky_inspection
  | bailing
  | sunk_verdict

pub fn open_at(screen: Screen) -> BrowserTab {
  tab = open_blank_tab()
  go_to(tab, screen)
  tab
}

pub fn go_to(tab: BrowserTab, screen: Screen) {
  approach(tab, screen)
  arrive(tab, screen)
}

// Plays until the last moment before the screen.
pub fn approach(tab: BrowserTab, screen: Screen) {
  match screen {
    :briefing => {}
    :watching | :turn_list | :hauling => go_to(tab, :briefing)
    :briefing_after_watching => {
      go_to(tab, :watching)
      wait_until_card_is_due(tab, "It does fit!")
    }
    :dry_run => go_to(tab, :turn_list)
    :report => {
      go_to(tab, :dry_run)
      take_turns(tab, [turn_from_run_up])
      wait_until_card_is_due(tab, "Through!")
    }
    :pause => {
      // The boat has met a wall by then, so the pause has all of its buttons.
      go_to(tab, :hauling)
      wait(7s)
    }
    :clean_inspection | :leaky_inspection => {
      go_to(tab, :hauling)
      take_turns(tab, if screen == :clean_inspection { clean_haul } else { leaky_haul })
      wait_until_card_is_due(tab, "Out!")
    }
    :sailing => go_to(tab, :clean_inspection)
    :home_verdict => {
      go_to(tab, :sailing)
      _ = sail_home(tab, Hull())
      wait_until_card_is_due(tab, "Home!")
    }
    :bailing => go_to(tab, :leaky_inspection)
    :sunk_verdict => {
      go_to(tab, :bailing)
      wait_until_card_is_due(tab, "Sunk")
    }
  }
}

// Takes the last step, after `approach`.
pub fn arrive(tab: BrowserTab, screen: Screen) {
  match screen {
    :briefing => {
      tab.visit("/?house=1")
      tab.set_frame_rate(10)
    }
    :watching => tab.click("Watch it done")
    :turn_list => tab.click("Dry run")
    :dry_run => tab.click("Turn 1, Laundry")
    :hauling => tab.click("Start pushing")
    :sailing | :bailing => tab.click("Launch her")
    :pause => {
      tab.press("p")
      wait_for_card(tab)
    }
    :briefing_after_watching | :report | :clean_inspection | :leaky_inspection => wait_for_card(tab)
    :home_verdict | :sunk_verdict => wait_for_card(tab)
  }
}

// A card comes up 1.33 s after the prompt's last words.
pub fn wait_until_card_is_due(tab: BrowserTab, words: Str) {
  expect becomes_true(40s, () => doing(tab) == words)
  wait(1150ms)
}

pub fn wait_for_card(tab: BrowserTab) {
  wait(300ms)
  expect tab.is_visible(css(".sheet, dialog"))
}
