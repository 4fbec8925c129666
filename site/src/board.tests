// The board's figures, against those of a twin of its house.
import test_tabs { css, open_tab, wait }
import ./life/census { take_census }
import ./looking { trade_of_style }
import ./rules/trades { Trade }
import ./visiting { in_seconds, opening_twin }

with test_tabs

test "the board and the ledger show the census of the same house" {
  set_time_limit(5m)
  (twin, readings) = opening_twin()
  census = take_census(twin)
  expected = census.trades.map(
    count => "{count.trade.workers} {count.specialists} {count.waiting} to do"
  ) + ["Reserve {census.reserve.with_commas()} {census.learners} learning"]
  expect census.trades.all(count => count.specialists > 20 and count.waiting > 20)
  tab = open_tab("/")
  expect tab.texts(css(".plaque")) == expected

  // The history's bands are stacked from the cooks up, and the topmost is drawn first.
  for trade in Trade.all {
    band = css(".history polygon:nth-child({6 - Int(trade)})")
    expect trade_of_style(tab.attribute(band, "fill") else "") == trade
    corners = (tab.attribute(band, "points") else "").words().list()
    expect corners.size == 23
    for k, reading in readings {
      expect corners[k + 1] == "{k},{-reading.sizes[..=Int(trade)].sum()}"
    }
  }

  tab.click("How the house works")
  ledger = tab.texts(css(".ledger li"))
  expect ledger.map(line => line.cut(':').0) == ["900 plates", "600 sheets", "800 lumps of coal"]
  for k, count in census.goods {
    expect ledger[k].ends_with(
      ": {count.stored} in store, {count.in_rooms} in use and {count.carried} being carried"
    )
  }

  tab.click("Back to the house")
  expect tab.count(css(".ledger")) == 0
}

test "the board has the house's mean wait" {
  set_time_limit(5m)
  mean = opening_twin().0.waits.mean(none) else panic("no chore was taken")
  expect open_tab("/").texts(css(".mean-wait")) == ["Mean wait {in_seconds(mean)}"]
}
