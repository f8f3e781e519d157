// Using the page in a scene, and reading what it shows.
import test_tabs { BrowserTab, css }
import server/scenarios { checkpoint }
import ../../share/samples { place_at }
import ../../share/stones { Place }
import ./townspeople { mailed_code }

// ## Forms

pub fn join_by_form(tab: BrowserTab, name: Str) {
  tab.click("Create an account")
  tab.type("Email", "{name}@example.com")
  tab.type("Name", name)
  tab.type("Password", "a-password")
  since = checkpoint()
  tab.click("Join")
  tab.type("Code", mailed_code(name, since))
  tab.click("Join")
}

pub fn sign_in_by_form(tab: BrowserTab, name: Str, password: Str) {
  tab.type("Email", "{name}@example.com")
  tab.type("Password", password)
  tab.click("Sign in")
}

// ## The picture

// A cell is written as a stone of one span, such as "2: 9".
pub fn cell_at(written: Str) -> Text {
  cell = place_at(written)
  css(".cell[x='{36 * cell.left}'][y='{-28 * cell.course}']")
}

// Centers the stone in hand on this cell, whatever its width.
pub fn choose(tab: BrowserTab, cell: Str) { tab.click(cell_at(cell)) }

// Picks the width and the cell that put the stone in hand at this place.
pub fn hold_at(tab: BrowserTab, place: Place) {
  tab.click("{place.width} wide")
  choose(tab, "{place.course}: {place.left + 1 + (place.width - 1) / 2}")
}

pub fn chalk_at(written: Str) -> Text {
  css(".chalk[aria-label^='Chalk in {place_at(written).named()}:']")
}

pub fn state_in(tab: BrowserTab, written: Str) -> Text {
  tab.name_of(chalk_at(written)).cut_last(' ').1 else ""
}

// The x, y and width of the one place that the picture marks for the verdict.
pub fn concerned_in(tab: BrowserTab) -> List<Text> {
  ["x", "y", "width"].map(name => tab.attribute(css(".concerned rect"), name) else "")
}

// ## The cards beside it

// The verdict's title, and then its reason.
pub fn verdict_in(tab: BrowserTab) -> List<Text> { tab.texts(css(".judgment p")) }

pub fn note_in(tab: BrowserTab) -> List<Text> { tab.texts(css(".about-the-design small")) }

pub fn report_in(tab: BrowserTab) -> List<Text> { tab.texts(css(".press-report p")) }
