// Whatever the clerk has done, in this tab or another, no step erases it without asking.
import test_tabs { BrowserTab, css, open_tab }
import ./helpers { open_with, row_of, saved, saved_json }

with test_tabs

const log = "08:00 seen P1 Leeds\n08:00 seen BAG2 Leeds\n08:30 count BAG2 1 Leeds"

type Work = scans | new_inquiry | missing_parcel | tick | theory | dismissal

// Does the work, and returns a word that's saved for as long as the work is.
fn Work.carry_out(self, tab: BrowserTab) -> Str {
  match self {
    :scans => {
      tab.click("Edit scans")
      tab.type("Scans", "{log}\n09:00 seen BAG1 Derby")
      tab.click("Save")
      "Derby"
    }
    :new_inquiry => {
      start_inquiry(tab, "09:00 seen BAG9 Ripon")
      "Ripon"
    }
    :missing_parcel => {
      tab.paste(css(".picker input"), "P77,")
      "P77"
    }
    :tick => {
      tab.paste(css(".picker input"), "P1,")
      tab.click("Searched Leeds")
      `"place":"Leeds"`
    }
    :theory => {
      tab.drag(row_of("P1"), row_of("BAG2"))
      `"name":"BAG2"`
    }
    :dismissal => {
      tab.paste(css(".picker input"), "P1,")
      tab.click("Theories")
      tab.click("Dismiss P1 in BAG2")
      `"name":"BAG2"`
    }
  }
}

fn start_inquiry(tab: BrowserTab, scans: Str) {
  tab.click("Paste new scans")
  tab.paste("Scans", scans)
  tab.click("Start a new inquiry")
}

test "an editor that was opened earlier erases no later work unasked" {
  set_time_limit(120s)
  tab = open_with(log)
  tab.click("Edit scans")
  tab.type("Scans", "{log}\n10:00 seen BAG1 Hull")
  word = Work.all[each(0..Work.all.size)].carry_out(open_tab("/"))
  tab.click("Save")
  expect saved_json(tab)?.contains(word) == true
  expect saved(tab).log.contains("Hull") != tab.is_visible("Keep editing")
}

test "an Undo that was offered earlier erases no later work unasked" {
  set_time_limit(120s)
  tab = open_with("07:00 seen VAN1 York")
  start_inquiry(tab, log)
  word = Work.all[each(0..Work.all.size)].carry_out(open_tab("/"))
  tab.click("Undo")
  expect saved_json(tab)?.contains(word) == true
}
