import ../rules/helpers { hall }
import ../rules/ringing { loudest }
import ../rules/tolerance { Tolerance }
import ../rules/trades { trade_count }

test "a wait of 50 seconds counts in full, long after its bell is loudest, and for a minute" {
  var household = Household(), waits = Waits(2)
  household.add_spot(:plate, hall)
  household.add_spot(:coal, hall)
  for _ in 0..2 { household.hire([Tolerance(900); trade_count]) }
  for now in 1..=1110 {
    if now == 10 { household.ask_for(0) }
    if now == 400 { household.ask_for(1) }
    household.ring()
    if now == 425 {
      expect household.spots[0].loudness == loudest and household.offer(1, 1, hall)
    }

    if now == 510 { expect household.offer(0, 0, hall) }
    _ = waits.note(now, household)

    means = (waits.mean(none), waits.mean(:cooking), waits.mean(:stoking))
    match now {
      424 => expect means == (none, none, none) and waits.oldest(:stoking, household) == (1, 400)
      509 => expect means == (25, none, 25) and waits.oldest(none, household) == (0, 10)
      510 | 1024 => expect means == (263, 500, 25) and waits.oldest(none, household) is none
      1025 | 1109 => expect means == (500, 500, none)
      1110 => expect means == (none, none, none)
      else => {}
    }
  }
}
