// What the scenes share for reading a page. cast.tests has their people and their project.
import test_tabs { BrowserTab, css }

// All that's shown of each item in the elements that `within` selects.
pub fn shown(tab: BrowserTab, within: Str) -> Text {
  tab.texts(css("{within} :is(.numeral, .verdict, p)")).join("|")
}

// The buttons that open and accept one of the lead's dialogs. Give a `cost` to check its words too.
pub data LeadDialog { opening: Text, accepting: Text, cost: Text? = none }

// A laptop, two phones, a small phone and a phone on its side.
const windows: List<(Int, Int)> = [(1280, 720), (390, 800), (390, 700), (320, 568), (740, 360)]

// In each window, each dialog's cost and buttons can be seen without scrolling, and so can `also`.
pub fn expect_in_view(lead: BrowserTab, dialogs: [LeadDialog], also: List<Text> = []) {
  for window in windows {
    lead.resize(window.0, window.1)
    expect not lead.overflows_horizontally(css("html"))
    for dialog in dialogs {
      lead.click(dialog.opening)
      if dialog.cost is some(cost) { expect lead.texts(css(".cost")) == [cost] }
      for target in also + [css(".cost"), dialog.accepting, "Go back"] {
        expect is_in_view(lead, target, window)
      }

      lead.click("Go back")
    }
  }
}

fn is_in_view(tab: BrowserTab, target: Str, window: (Int, Int)) -> Bool {
  (box, frame) = (tab.bounding_box(target), tab.bounding_box(css("dialog")))
  bottom = min(frame.y + frame.height, F64(window.1))
  0.0 <= box.y and box.y + box.height <= bottom and 0.0 <= box.x <= F64(window.0) - box.width
}
