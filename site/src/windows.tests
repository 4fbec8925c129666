// The page in windows of every size, down to those that are too small for the picture and the board
// together, as at a high browser zoom.
import test_tabs { BoundingBox, BrowserTab, becomes_true, css, open_tab, wait }
import ./life/plan { Room }
import ./visiting { canvas, click_at, follow_dishwasher, marks, number_in, open_house, tab_to }

with test_tabs

test "the board and its buttons fit the window" {
  set_time_limit(5m)
  tab = open_tab("/")
  for (width, height) in [(390, 800), (820, 1100), (1200, 700), (1440, 860)] {
    tab.resize(width, height)
    expect not tab.overflows_horizontally(css(".board, .plaque, .mischief button"))
    for box in tab.bounding_boxes(css("button")) {
      expect box.x + box.width <= F64(width) and box.y + box.height <= F64(height)
    }
  }
}

// These are phones both ways up, and windows on each side of the style sheet's limits.
const window_sizes: List<(Int, Int)> = [
  (320, 568), (360, 640), (390, 664), (600, 481), (601, 481), (667, 375), (844, 390), (860, 481),
  (861, 481), (932, 430), (981, 600), (1151, 480), (1361, 481), (1440, 860),
]

test "in any window, every figure can be read, and nothing hides the followed mouse" {
  set_time_limit(5m)
  tab = open_house()

  // Soot in every room gives the board its longest figures.
  tab.click("Spill soot")
  for room in Room.all {
    for x in [50, 140, 230] { click_at(tab, room.on_floor(F32(x) * room.width() / 280, 0)) }
  }

  tab.click("Spill soot")
  wait(5s)
  follow_dishwasher(tab)
  for key in ["b", "v", "s"] { tab.press(key) }
  tab.type("Staff", "1200")
  wait(300ms)
  expect number_in(tab, css(".sweeping small")) > 999 and tab.count(css(".absent span")) == 2

  for (width, height) in window_sizes {
    tab.resize(width, height)
    expect not tab.overflows_horizontally(css(".board, .plaque, .mischief button, .mouse-card"))
    expect not tab.overflows_horizontally(css(".management"))
    controls = tab.bounding_boxes(css(".management > *"))
    for k, box in controls { expect controls[..k].all(other => not box.overlaps(other)) }
    (stage, card) = (tab.bounding_box(canvas), tab.bounding_box(css(".mouse-card")))
    expect card.y + card.height <= stage.height
    for gauge in tab.bounding_boxes(css(".gauge")) {
      expect gauge.y + gauge.height <= card.y + card.height
    }

    mouse = BoundingBox { x: stage.width / 2 - 8, y: stage.height / 2 - 12, width: 16, height: 16 }
    others = tab.bounding_boxes(css("h1, .hint, .toolbar, .stage button:not(.mouse-card *)"))
    expect not card.overlaps(mouse) and others.all(other => not card.overlaps(other))

    // The daybook takes its room from the picture, and covers nothing.
    tab.press("d")
    expect not tab.overflows_horizontally(css(".daybook, .waits, .waits td, .waits th"))
    (smaller, daybook) = (tab.bounding_box(canvas), tab.bounding_box(css(".daybook")))
    expect smaller.width * smaller.height > stage.width * stage.height * 0.4
    expect daybook.width > 260 and daybook.height > 180 and daybook.x + daybook.width <= F64(width)
    expect tab.bounding_boxes(css("canvas, .board, .toolbar")).all(box => not daybook.overlaps(box))
    middle = BoundingBox { ..mouse, x: smaller.width / 2 - 8, y: smaller.height / 2 - 12 }
    expect not tab.bounding_box(css(".mouse-card")).overlaps(middle)
    tab.press("d")
  }
}

fn is_in_view(tab: BrowserTab, target: Str, width: Int, height: Int) -> Bool {
  box = tab.bounding_box(target)
  box.x > -1
    and box.x + box.width < F64(width + 1)
    and box.y > -1
    and box.y + box.height < F64(height + 1)
}

test "in a tiny window there's a picture, and a pointer or the keys can work the house" {
  set_time_limit(5m)
  (width, height) = each((427, 240), (320, 180))
  tab = open_house()
  tab.resize(width, height)
  expect tab.bounding_box(canvas).height >= 150 and is_in_view(tab, canvas, width, height)

  if each(true, false) {
    tab.scroll_by(css(".board"), 0, 1000)
    for control in ["Throw a banquet", "Staff", "Muffle", "Daybook"] {
      expect is_in_view(tab, control, width, height)
    }

    tab.click("Throw a banquet")
    wait(250ms)
    tab.type("Staff", "600")
    tab.type("Muffle", "Nursery")
    tab.click("Daybook")
    wait(250ms)
    expect is_in_view(tab, css(".daybook h2"), width, height)
    tab.scroll_by(css(".daybook"), 0, 1000)
  } else {
    for (control, key) in [
      ("Throw a banquet", "enter"), ("Staff", "6"), ("Muffle", "n"), ("Daybook", "enter"),
    ] {
      tab_to(tab, control)
      expect is_in_view(tab, control, width, height)
      tab.press(key)
      wait(250ms)
    }

    tab_to(tab, css(".daybook"))
    tab.press("end")
  }

  expect becomes_true(2s, () => is_in_view(tab, css(".emergencies li"), width, height))
  expect marks(tab) == ["Banquet", "Staff 600", "Nursery"]
  expect tab.has_text(css(".emergencies li"), "Banquet at 0:4")
  expect not tab.overflows_horizontally(css("html, .board, .daybook"))
}

// The sizes are on each side of the style sheet's limits, and of where the picture runs out of
// room.
test "any window has a picture, and scrolls to all of the board and the daybook only if it has to" {
  set_time_limit(5m)
  width = each(320, 381, 600, 601, 861, 1361)
  tab = open_tab("/")
  tab.set_frame_rate(4)
  for height in [180, 260, 300, 332, 333, 350] {
    tab.resize(width, height)
    tab.scroll_by(css(".board"), 0, -1000)
    picture = tab.bounding_box(canvas)
    expect picture.height >= 150 and is_in_view(tab, canvas, width, height)
    expect picture.height == 150 or is_in_view(tab, css(".board"), width, height)
    expect not tab.overflows_horizontally(
      css("html, .board, .plaque, .management, .mischief button")
    )

    // Nothing that lay over the picture comes down over the board.
    tab.scroll_by(css(".board"), 0, 1000)
    expect [css(".mischief"), css(".management")].all(row => is_in_view(tab, row, width, height))
    rows = tab.bounding_boxes(css(".board > :not(h1)"))
    expect tab.bounding_boxes(css("h1, .toolbar"))
      .all(box => not rows.any(row => box.overlaps(row)))

    tab.click("Daybook")
    expect is_in_view(tab, css(".daybook header"), width, height)
    expect not tab.overflows_horizontally(css("html"))
    tab.scroll_by(css(".daybook"), 0, 1000)
    expect is_in_view(tab, css(".daybook > p"), width, height)
    tab.press("d")
  }
}
