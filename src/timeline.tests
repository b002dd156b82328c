// Reads the drawing back, by its labels and by where its boxes are on the screen.
import test_tabs { BrowserTab, css }
import server/scenarios { becomes_true }
import ./helpers/lanes { barline_at, lane }
import ./helpers/sessions { covered_session, pickup_session, session }
import ./main { play }

with scenarios

test "coverage tells usable bars from clean ones that can't be joined" with test_tabs {
  play(() => {
    today = session()
    today.record(1, 20, "11-12")
    today.record(12, 28)
    tab = today.lou.open_tab(today.address())
    expect lane(tab, "Coverage") == [
      "Covered: bars 1–8 at 1-8",
      "Clean, but can't be joined: bars 9–10 at 9-10",
      "No clean take: bar 11 at 11-11",
      "Clean, but can't be joined: bars 12–16 at 12-16",
      "Covered: bars 17–24 at 17-24",
      "Clean, but can't be joined: bars 25–28 at 25-28",
      "No clean take: bars 29–32 at 29-32",
    ]
    expect lane(tab, "Take 1") == ["Played: bars 1–20 at 1-20", "Spoiled: bars 11–12 at 11-12"]
    expect lane(tab, "Take 2") == ["Played: bars 12–28 at 12-28"]

    track = tab.bounding_box(css(".coverage"))
    expect tab.bounding_boxes(css(".join")).map(box => barline_at(box.x, track)) == [8, 16, 24]
    expect barline_at(tab.bounding_box(css(".span.next")).x, track) == 8
    expect tab.texts(css(".ruler span")) == ["1", "5", "9", "13", "17", "21", "25", "29"]
    expect tab.bounding_boxes(css(".ruler span")).map(box => barline_at(box.x, track))
      == [0, 4, 8, 12, 16, 20, 24, 28]
  })
}

test "an edit is drawn in its own lane, and over the takes that it uses" with test_tabs {
  play(() => {
    today = covered_session()
    tab = today.lou.open_tab(today.address())
    expect lane(tab, "Edit") == ["Take 1: bars 1–16 at 1-16", "Take 2: bars 17–32 at 17-32"]
    expect lane(tab, "Take 1")
      == ["Played: bars 1–32 at 1-32", "In the edit: bars 1–16 at 1-16", "Spoiled: bar 20 at 20-20"]
    expect lane(tab, "Take 2") == ["Played: bars 9–32 at 9-32", "In the edit: bars 17–32 at 17-32"]
  })
}

// The bars of 32 that each of these marks is drawn over. A line lies between two bars.
fn guides(tab: BrowserTab, class: Str) -> List<Text> {
  track = tab.bounding_box(css(".coverage"))
  tab.bounding_boxes(css(".guides {class}")).map(box => {
    (from, to) = (barline_at(box.x, track), barline_at(box.x + box.width, track))
    if from == to { "before {from + 1}" } else { "{from + 1}-{to}" }
  })
}

test "a call's run-ups and ring-outs are drawn apart from its gaps, and silences from other joins"
    with test_tabs {
  play(() => {
    today = pickup_session()
    tab = today.lou.open_tab(today.address())
    expect guides(tab, ".next") == ["9-16"] and guides(tab, ".margin") == ["7-8", "17-17"]
    expect tab.is_visible("Run-up or ring-out") and not tab.is_visible("Silence")

    today.rescore(32, "5, 9, 13, 17, 21, 25, 29")
    today.correct(1, 1, 32, "6, 14, 30")
    today.set_margins(2, 2, "17, 25")
    expect becomes_true(10s, () => tab.is_visible("Silence"))
    expect guides(tab, ".next") == ["5-8", "13-16"] and guides(tab, ".margin") == ["3-4", "9-12"]
    expect guides(tab, ".join.silence") == ["before 17", "before 25"]
    expect tab.count(css(".join:not(.silence)")) == 5
  })
}

fn open_coverage_list(tab: BrowserTab) -> List<Text> {
  tab.press_in(css(".timeline summary"), "enter")
  tab.texts(css(".timeline details li"))
}

test "the exact bars of every gap can be read without a pointer" with test_tabs {
  play(() => {
    today = session()
    today.rescore(32, "2-32")
    today.record(1, 32, "3, 5-6, 9, 11, 13, 30")
    tab = today.lou.open_tab(today.address())
    expect tab.is_visible("Then bars 5–6, bar 9, bar 11, and 2 more.")
    expect open_coverage_list(tab).has("No clean take: 3, 5–6, 9, 11, 13, 30")
  })
}

test "the keyboard is told just what the coverage's tooltips say" with test_tabs {
  set_time_limit(2m)
  play(() => {
    today = session()
    today.record(each(1, 12), 32, each("", "12, 20-21", "12-32"))
    tab = today.lou.open_tab(today.address())
    var in_tooltips = Map<Text, List<Text>>()
    for index in 0..tab.count(css(".coverage .span")) {
      tip = tab.attribute(css(".coverage .span:nth-child({index + 1})"), "data-tip") else ""
      in_tooltips.get_or_insert(tip.cut(':').0, []).push(tip.cut_last(' ').1 else "")
    }

    expected = in_tooltips.map((meaning, bars) => "{meaning}: {bars.join(", ")}")
    expect open_coverage_list(tab).sorted() == expected.sorted()
  })
}
