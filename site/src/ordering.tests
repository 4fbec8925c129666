// The viewer's banquets and vacations. Soot is in spilling.tests.
import test_tabs { css, wait }
import ./life/haunts
import ./life/plan { Room }
import ./looking { colors_above, colors_in, draw, is_greenish, is_pale, is_red }
import ./rules/trades { Trade }
import ./visiting { marks, number_in, open_house, whole_house }

with test_tabs

test "a banquet brings guests, and then dinners for them" {
  set_time_limit(5m)
  tab = open_house()
  tab.click("Throw a banquet")
  wait(300ms)
  expect tab.is_disabled("0 of 708 dishes served")

  // Its bell is soon in an uproar, whose red ripples reach down over the blue tablecloth.
  wait(7500ms)
  draw(tab)
  cloth = colors_in(
    tab,
    whole_house(tab),
    Room.banquet_hall.on_floor(230, -0.4),
    Room.banquet_hall.on_floor(260, -0.1),
  )
  expect cloth.count(color => color.r > color.b + 30) > 15

  // Some of the guests wear green, which nothing else behind the table is.
  expect colors_above(tab, :banquet_hall, :banquet_table, 27, 31).count(is_greenish) > 5

  wait(27s)
  draw(tab)
  expect colors_above(tab, :banquet_hall, :banquet_table, 13, 23).count(is_pale) > 15
  expect number_in(tab, css(".mischief button", showing: "dishes served")) > 80
}

test "mice on vacation are seen at the seaside, in the color of the trade that was sent" {
  set_time_limit(5m)
  tab = open_house()
  expect tab.is_enabled("Send the best cooks on vacation")
  wait(15s)
  tab.click("Sweeps")
  sweeps = number_in(tab, css(".plaque.sweeping strong"))
  tab.click("Send the best sweeps on vacation")
  wait(300ms)
  expect (number_in(tab, css(".vacation")) - min(sweeps, 110)).abs() < 6
  expect tab.has_text(css(".vacation"), "sweeps are off for 90 s")

  tab.click("Sweeps")
  wait(42s)
  draw(tab)
  sand = colors_in(tab, whole_house(tab), haunts.at_seaside(0, 0.1), haunts.at_seaside(1, 0.9))
  expect sand.count(is_greenish) > 8
  expect sand.count(is_red) == 0
}

test "vacationers leave the pool in sight, even when every trade has a party away" {
  set_time_limit(5m)
  tab = open_house()
  wait(20s)
  for trade in Trade.all {
    tab.click(trade.workers)
    tab.press("v")
  }

  tab.click("Sweeps")
  wait(80s)
  draw(tab)
  (whole, half) = (whole_house(tab), haunts.pool_size * 0.33)
  pool = colors_in(tab, whole, haunts.pool_center - half, haunts.pool_center + half)
  expect pool.all(color => color.b > color.r + 30)
}

test "V sends the cooks on vacation, or else the trade that's picked out, and each just once" {
  set_time_limit(5m)
  tab = open_house()
  tab.click("Daybook")
  tab.click("Pause")
  tab.press("v")
  tab.click("Stokers")
  for _ in 0..2 {
    tab.press("v")
    wait(300ms)
  }

  expect marks(tab) == ["Cooks' vacation", "Stokers' vacation"]
  expect tab.has_text(css(".vacation"), "stokers are off for 90 s")
}
