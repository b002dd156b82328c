// Reads the tables of edits, and works the arranger's controls in them.
import test_tabs { BrowserTab, css }

// `section` is "proposed" or "approved" on a cue's screen, or "entry" on the edit sheet.
pub fn rows(tab: BrowserTab, section: Str) -> List<Text> {
  tab.texts(css(".{section} tbody tr:has(td + td)"))
}

// Reads the edit on offer from its table, whether or not each take is a choice.
pub fn offered(tab: BrowserTab) -> List<Text> {
  tab.texts(css(".proposed tbody td:first-child:not(:last-child)")).map(bars => {
    choice: Text = "Take from bar {bars.cut_text("–").0}"
    source: Text = if tab.is_visible(choice) {
      "Take {tab.value(choice)}"
    } else {
      tab.texts(test_tabs.in_row(bars, css(".proposed td strong"))).join("")
    }

    "{bars} {source}"
  })
}

pub fn move_join(desk: BrowserTab, bar: Int, join: Int = 1) {
  desk.type("Join {join}", "Join before bar {bar}")
}
