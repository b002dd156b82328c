// Reads the timeline back, by its labels and by where its boxes are on the screen.
import test_tabs { BrowserTab, css }

// Describes each box in a lane by its label, and by the bars of 32 that it's drawn over.
pub fn lane(tab: BrowserTab, name: Str) -> List<Text> {
  track: Text = ".lane[aria-label='{name}'] .track"
  whole = tab.bounding_box(css(track))
  var found = List<Text>()
  for index, box in tab.bounding_boxes(css("{track} .span")) {
    (from, to) = (barline_at(box.x, whole), barline_at(box.x + box.width, whole))
    found.push("{tab.name_of(css("{track} .span:nth-child({index + 1})"))} at {from + 1}-{to}")
  }

  found
}

pub fn barline_at(x: F64, track: test_tabs.BoundingBox) -> Int {
  ((x - track.x) * 32.0 / track.width).round().to_int_clamped(-99, 99)
}
