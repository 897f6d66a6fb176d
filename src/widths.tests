// How a scene tries a screen at each width that matters.
import test_tabs { BrowserTab }

// These are common phones and tablets, and both sides of each width at which the layout changes.
const widths = [320, 360, 390, 430, 600, 640, 641, 700, 768, 769, 800, 820, 1024, 1025, 1280]

// The window is tall enough for every row to be drawn.
pub fn at_every_width(tab: BrowserTab, from: Int = 0, check: fn(Int)) {
  for width in widths.filter(it => it >= from) {
    tab.resize(width, 4000)
    Log.line("at {width} px")  // so that a failure says where
    check(width)
  }
}
