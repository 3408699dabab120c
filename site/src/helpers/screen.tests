// How the tests open the page, and read back what it shows.
import test_tabs { BrowserTab, css, open_blank_tab, open_tab }
import ../tape
import ./hands { grab }

// Opens the page with the motor off, so that only the test moves the record.
pub fn open_still() -> BrowserTab {
  tab = open_tab("/")
  tab.click("Motor")
  tab.click("Motor")
  tab
}

// With few frames, a whole drill is quick enough to test.
pub fn open_for_drills() -> BrowserTab {
  tab = open_still()
  tab.set_frame_rate(10)
  tab
}

pub fn open_held() -> BrowserTab {
  tab = open_still()
  grab(tab, 0)
  tab
}

pub fn open_phone(width: Int, height: Int) -> BrowserTab {
  tab = open_blank_tab()
  tab.add_touch_screen()
  tab.resize(width, height)
  tab.visit("/")
  tab
}

// How far round the vinyl is drawn, to the nearest degree.
pub fn turned(tab: BrowserTab) -> Int {
  style = tab.attribute(css(".vinyl"), "style") else panic("the vinyl has no style")
  number = style.replace("rotate:", "").replace("deg;", "").trim().to_float()
    else panic("no angle in {style}")
  number.round().to_int_clamped() % 360
}

pub fn is_on(tab: BrowserTab, button: Str) -> Bool {
  tab.attribute(button, "aria-pressed") == "true"
}

// The scratches' names on the chart.
pub fn names(tab: BrowserTab) -> List<Text> { tab.texts(css(".names li")) }

pub fn stroke_titles(tab: BrowserTab) -> List<Text> {
  List.filled_by(
    tab.count(css(".strokes li")),
    i => tab.attribute(css(".strokes li:nth-of-type({i + 1})"), "title") else "",
  )
}

// How many milliseconds ago each beat that's drawn fell.
pub fn beats_ago(tab: BrowserTab) -> List<Int> {
  List.filled_by(tab.count(css(".tick")), i => {
    x = tab.attribute(css(".tick:nth-of-type({i + 1})"), "x1")?.to_int() else panic("no x1")
    tape.span_ms - x
  })
}

// What the duck says.
pub fn remark(tab: BrowserTab) -> Text { tab.texts(css(".remark")).join("") }

pub fn tries_shown(tab: BrowserTab) -> List<Text> { tab.texts(css(".tries li")) }

// The tiles that show a count, or a fastest 8 of 8.
pub fn ticked_tiles(tab: BrowserTab) -> List<Text> {
  tab.texts(css(".tile:has(.landed, .fastest)"))
}

pub fn marks_shown(tab: BrowserTab) -> List<Text> { tab.texts(css(".marks li")) }
pub fn result_shown(tab: BrowserTab) -> Text? { tab.texts(css(".result")).first() }
pub fn best_shown(tab: BrowserTab) -> Text { tab.texts(css(".best")).join("") }
