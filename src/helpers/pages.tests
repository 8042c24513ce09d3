// What someone does on the page, and what they read there.
import test_tabs { BrowserTab, css }
import ./lab { spring_cup, vial_for }

pub fn sign_in_by_form(tab: BrowserTab, name: Str, password: Str) {
  tab.type("Email", "{name}@example.com")
  tab.type("Password", password)
  tab.click("Sign in")
}

pub fn pick_level(tab: BrowserTab, level: Int) {
  tab.type("Dilution level", "Level {level} ({spring_cup.ladder.dilution(level)})")
}

pub fn type_codes(tab: BrowserTab, odd: Str, first_match: Str, second_match: Str) {
  tab.type("Odd vial's code", odd)
  tab.type("First matching vial", first_match)
  tab.type("Second matching vial", second_match)
}

// Answers the set that's on the screen, and returns the code that was chosen.
pub fn lock_in(tab: BrowserTab, answer: u8) -> Text {
  code = copy tab.texts(css(".choices text"))[vial_for(answer)]
  tab.click("Vial {code}")
  tab.click("Lock in my answer")
  code
}

// Takes a set and answers it for each of `answers`, and returns what the chemist is told after
// the last.
pub fn choose(tab: BrowserTab, answers: Str) -> List<Text> {
  for answer in answers.bytes {
    tab.click(css(".offers .primary"))
    code = lock_in(tab, answer)
    verdict = if answer == '+' { "was" } else { "wasn't" }
    expect tab.texts(css(".sniffing h2")) == ["That {verdict} the odd one"]
    expect not tab.texts(css(".sniffing"))[0].contains(code)
  }

  tab.texts(css(".sniffing p"))
}

// Each line of the standings, with a bar between its cells.
pub fn standings_on(tab: BrowserTab) -> List<Text> {
  tab.texts(css(`[aria-label="Chemists by place"] td`)).chunks(6).map(cells => cells.join("|"))
}
