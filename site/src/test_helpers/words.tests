// Reads back what lies over the picture.
import test_tabs { BrowserTab, css, role }

pub const invitation = "You are the falcon. Point to fly, and press to dive."
pub const aim = "Aim to warn as many birds as you can without their seeing you."
pub const opening_story = "Each bird is watching its seven nearest neighbors."
pub const night_story = "It’s too dark to hunt. Another evening is on its way."
pub const sizes = ["2,000 birds", "10,000 birds", "30,000 birds", "100,000 birds"]

fn text_of(tab: BrowserTab, selector: Str) -> Text { tab.texts(css(selector)).join("") }

fn numbers_in(tab: BrowserTab, selector: Str) -> List<Int> {
  tab.texts(css(selector)).filter_map(text => text.replace(",", "").to_int())
}

pub fn story(tab: BrowserTab) -> Text { text_of(tab, ".story") }

// The numbers of birds that are flying, roosting and rolling.
pub fn counts_shown(tab: BrowserTab) -> List<Int> { numbers_in(tab, ".captions dd") }

pub fn report_title(tab: BrowserTab) -> Text { text_of(tab, ".report h2") }

pub fn figures_shown(tab: BrowserTab) -> List<Int> { numbers_in(tab, ".report dd") }

pub fn announced(tab: BrowserTab) -> Text { text_of(tab, "main [role=status]") }

pub fn are_notes_open(tab: BrowserTab) -> Bool { tab.is_visible(css(".field-notes")) }

// The best of the evening and of the visit, and the birds that have seen no dive.
pub fn summary(tab: BrowserTab) -> List<Text> { tab.texts(css(".field-notes dd")) }

pub fn is_list_open(tab: BrowserTab) -> Bool { tab.is_visible(role(:menu)) }
