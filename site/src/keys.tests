// Working the page by keyboard. The keys of its two lists are in choosing.tests.
import test_tabs { css, open_tab, role, wait }
import ./visiting { canvas, is_paused, open_house, staff_on_board, tab_through }

with test_tabs

test "the house can be paused and hurried, by a button or a key" {
  set_time_limit(5m)
  tab = open_house()
  tab.click("Pause")
  tab.press("v")
  wait(3s)
  expect tab.has_text(css(".vacation"), "cooks are off for 90 s")

  // That's ten seconds in the house, and the last census was a moment before their end.
  tab.press("f")
  wait(2500ms)
  expect tab.attribute("Fast forward", "aria-pressed") == "true"
  expect tab.has_text(css(".vacation"), "cooks are off for 81 s")
}

test "a viewer with only a keyboard can learn the picture's keys, aim and follow a mouse" {
  set_time_limit(5m)
  tab = open_house()
  expect not tab.is_visible(css(".aim"))
  tab.press("tab")
  expect tab.is_focused(canvas) and tab.is_visible(css(".aim"))
  (aim, stage) = (tab.bounding_box(css(".aim")), tab.bounding_box(canvas))
  expect (aim.x + aim.width / 2).is_near(stage.width / 2, 1)
  expect (aim.y + aim.height / 2).is_near(stage.height / 2, 1)

  // This goes up to the sleepers in the long garret.
  for _ in 0..2 { tab.press("+") }
  while tab.bounding_box(css("text", text: "Long garret")).y < stage.height / 2 + 40 {
    tab.press("up")
  }

  tab.press("enter")
  wait(300ms)
  expect tab.count(css(".mouse-card")) == 1

  tab.press("?")
  expect ["arrow", "Enter"].all(key => tab.has_text(css(".help"), key))
  expect tab.texts(css(".help p strong")) == ["Staff", "Practice", "Muffle", "Daybook"]
  expect tab.bounding_box(css(".help h2")).y > 0
}

test "Tab brings up every tip that a pointer can" {
  set_time_limit(5m)
  tab = open_tab("/")
  tab.resize(1440, 860)
  var tips = List<Text>()
  tab_through(tab, css(".vacation"), () => {
    wait(1s)
    tips.extend(tab.texts(role(:tooltip)))
  })

  expect tips.size == tab.count(css("[data-tip]"))
  expect tips.has("The size of each trade, over up to six minutes")
}

test "holding any key down does just what one press does" {
  set_time_limit(5m)
  tab = open_tab("/")
  var switched = 0
  for key in "abcdefghijklmnopqrstuvwxyz".chars {
    before = tab.count(css("[aria-pressed=true]"))
    tab.key_down("{key}")
    pressed = tab.count(css("[aria-pressed=true]"))
    tab.key_repeat("{key}")
    expect tab.count(css("[aria-pressed=true]")) == pressed
    tab.key_up("{key}")
    if pressed != before { switched += 1 }
  }

  // Those are F, H and S, since P takes over from F.
  expect switched == 3 and is_paused(tab)
}

test "keys work both controls, one step for each press, and stop at the ends" {
  set_time_limit(5m)
  tab = open_tab("/")
  tab.press("r")
  expect tab.value("Staff") == "2400"
  for key in ["l", "t"] {
    tab.key_down(key)
    tab.key_repeat(key)
    tab.key_up(key)
  }

  expect tab.value("Staff") == "2100" and not tab.is_checked("Practice")
  tab.focus("Practice")
  for _ in 0..8 { tab.press("l") }
  tab.focus("Staff")
  tab.press("r")
  wait(100ms)
  expect tab.value("Staff") == "600" and staff_on_board(tab) == 600
}
