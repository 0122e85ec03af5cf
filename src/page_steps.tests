// The clicks and typing that scenes share.
import test_tabs { BrowserTab, css, in_row }
import ../share/season { Stage }
import ../share/weeks { Span }
import ./helpers { png }

pub fn sign_in_by_form(tab: BrowserTab, name: Str, password: Str) {
  tab.type("Email", "{name}@example.com")
  tab.type("Password", password)
  tab.click("Sign in")
}

pub fn pick_weeks(tab: BrowserTab, subject: Str, picked: Span) {
  tab.type("{subject} from", "{picked.first}")
  tab.type("{subject} until", "{picked.last}")
}

pub fn release(tab: BrowserTab, stage: Stage) {
  ask_to_release(tab, stage)
  confirm_release(tab)
}

// These two are for a scene in which something happens while the question is open.
pub fn ask_to_release(tab: BrowserTab, stage: Stage) { tab.click("Release {stage.name}") }
pub fn confirm_release(tab: BrowserTab) { tab.click("Release claim") }

pub fn record(tab: BrowserTab, stage: Stage) {
  tab.click("Mark {stage.name} as drawn")
  tab.click("Record drawing")
}

pub fn take_back(tab: BrowserTab, stage: Stage) {
  tab.click("Take back {stage.name}")
  tab.click("Mark as not drawn")
}

pub fn add_picture(tab: BrowserTab, stage: Stage) {
  tab.add_file("bud.png", "image/png", png().bytes)
  tab.type(css(".panel[aria-label={stage.label}] input[type=file]"), "bud.png")
}

pub fn remove_picture(tab: BrowserTab, stage: Stage) {
  tab.click(in_row(stage.label, "Remove picture"))
  tab.click("Remove")
}

// The page and the server each have their own words for it.
pub fn was_stopped(tab: BrowserTab) -> Bool { tab.screen().contains("this has changed since you") }
