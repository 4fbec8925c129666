// Windows that are too small for the picture and the board together, as at a high browser zoom.
import test_tabs { BrowserTab, becomes_true, css, open_tab, wait }
import ./visiting { canvas, marks, open_house, tab_to }

with test_tabs

fn is_in_view(tab: BrowserTab, target: Str, width: Int, height: Int) -> Bool {
  box = tab.bounding_box(target)
  box.x > -1
    and box.x + box.width < F64(width + 1)
    and box.y > -1
    and box.y + box.height < F64(height + 1)
}

test "in a tiny window there's a picture, and a pointer or the keys can work the house" {
  set_time_limit(5m)
  (width, height) = each((427, 240), (320, 180))
  tab = open_house()
  tab.resize(width, height)
  expect tab.bounding_box(canvas).height >= 150 and is_in_view(tab, canvas, width, height)

  if each(true, false) {
    tab.scroll_by(css(".board"), 0, 1000)
    for control in ["Throw a banquet", "Staff", "Muffle", "Daybook"] {
      expect is_in_view(tab, control, width, height)
    }

    tab.click("Throw a banquet")
    wait(250ms)
    tab.type("Staff", "600")
    tab.type("Muffle", "Nursery")
    tab.click("Daybook")
    wait(250ms)
    expect is_in_view(tab, css(".daybook h2"), width, height)
    tab.scroll_by(css(".daybook"), 0, 1000)
  } else {
    for (control, key) in [
      ("Throw a banquet", "enter"), ("Staff", "6"), ("Muffle", "n"), ("Daybook", "enter"),
    ] {
      tab_to(tab, control)
      expect is_in_view(tab, control, width, height)
      tab.press(key)
      wait(250ms)
    }

    tab_to(tab, css(".daybook"))
    tab.press("end")
  }

  expect becomes_true(2s, () => is_in_view(tab, css(".emergencies li"), width, height))
  expect marks(tab) == ["Banquet", "Staff 600", "Nursery"]
  expect tab.has_text(css(".emergencies li"), "Banquet at 0:4")
  expect not tab.overflows_horizontally(css("html, .board, .daybook"))
}

// The sizes are on each side of the style sheet's limits, and of where the picture runs out of
// room.
test "any window has a picture, and scrolls to all of the board and the daybook only if it has to" {
  set_time_limit(5m)
  width = each(320, 381, 600, 601, 861, 1361)
  tab = open_tab("/")
  tab.set_frame_rate(4)
  for height in [180, 260, 300, 332, 333, 350] {
    tab.resize(width, height)
    tab.scroll_by(css(".board"), 0, -1000)
    picture = tab.bounding_box(canvas)
    expect picture.height >= 150 and is_in_view(tab, canvas, width, height)
    expect picture.height == 150 or is_in_view(tab, css(".board"), width, height)
    expect not tab.overflows_horizontally(
      css("html, .board, .plaque, .management, .mischief button")
    )

    // Nothing that lay over the picture comes down over the board.
    tab.scroll_by(css(".board"), 0, 1000)
    expect [css(".mischief"), css(".management")].all(row => is_in_view(tab, row, width, height))
    rows = tab.bounding_boxes(css(".board > :not(h1)"))
    expect tab.bounding_boxes(css("h1, .toolbar"))
      .all(box => not rows.any(row => box.overlaps(row)))

    tab.click("Daybook")
    expect is_in_view(tab, css(".daybook header"), width, height)
    expect not tab.overflows_horizontally(css("html"))
    tab.scroll_by(css(".daybook"), 0, 1000)
    expect is_in_view(tab, css(".daybook > p"), width, height)
    tab.press("d")
  }
}
