test scale_top {
  0      => 100
  100    => 100
  101    => 200
  401    => 600
  801    => 1000
  12_345 => 20_000
}

expect first_charted(420) == 0 and first_charted(3605) == 5
expect percent_across(1000, 100) == 25.0
expect minutes_from(0) == [0, 600, 1200, 1800, 2400, 3000, 3600]
expect minutes_from(605) == [1200, 1800, 2400, 3000, 3600, 4200]

expect line_through([(20, none), (40, 7), (60, 9), (80, none), (100, 5)])
  == "M40,-7h0L60,-9h0M100,-5h0"

test "every mark has a flag at its time, inside the chart and clear of the others" (
  happenings: List<(u8, Event)>,
) {
  marks = happenings.map(((along, event)) => Mark { tick: 500 + Int(along) * 3600 / 255, event })
  flags = flags_for(marks, 500)
  expect flags.map(flag => flag.tick) == marks.map(mark => mark.tick)
  for k, flag in flags {
    expect flag.tick == flag.from or flag.tick == flag.to
    expect 500 <= flag.from and flag.to <= 4100
    expect flags[..k].all(
      other => other.row != flag.row or other.to <= flag.from or flag.to <= other.from
    )
  }
}

test "the longest label fits wherever its mark is" {
  for tick in 0..=3600 {
    flag = flags_for([Mark { tick, event: :vacation(:dishes) }], 0)[0]
    expect 0 <= flag.from and flag.to <= 3600
  }
}

test "a flag takes the first row that has room for it" {
  marks = [0, 10, 20, 800, 805].map(tick => Mark { tick, event: :muffle(:library) })
  expect flags_for(marks, 0).map(flag => flag.row) == [0, 1, 2, 0, 1]
}
