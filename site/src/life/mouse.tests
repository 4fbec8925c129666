import ../rules/servant { Stage }
import ../rules/tolerance { Tolerance }
import ../rules/trades { Good, trade_count }
import ./plan { Room }

const bed = Room.west_garret.on_floor(100, 0.5)
const foothold = Room.tea_room.on_floor(150, 0.5)

fn job_for(good: Good, stage: Stage) -> Job {
  Job { spot: 0, good, stage, heard: 900, tolerated: 500 }
}

// The rooms in which a mouse stops to work, on its way through one stage of a job.
fn stops_for(good: Good, stage: Stage) -> List<Room> {
  var luck = Luck(1), body = Mouse(bed, edit luck), rooms = List<Room>()
  body.set_off(job_for(good, stage), foothold, false, edit luck)
  for _ in 0..1000 {
    body.walk(0.1)
    if body.walker.pauses_made > rooms.size {
      rooms.push(plan.room_at(body.walker.at) else panic("it stopped on the stairs"))
    }
  }

  rooms
}

test stops_for {
  :plate, :fetching   => [:pantry]
  :plate, :delivering => [:kitchen, :tea_room]
  :plate, :collecting => [:tea_room]
  :plate, :returning  => [:scullery, :pantry]
  :sheet, :fetching   => [:linen_room]
  :sheet, :delivering => [:tea_room]
  :sheet, :returning  => [:laundry, :linen_room]
  :coal, :fetching    => [:coal_cellar]
  :coal, :delivering  => [:tea_room]
  :coal, :returning   => [:cinder_room, :coal_cellar]
  :soot, :returning   => [:cinder_room, :cinder_room]
}

// Where a mouse that can bear `level` of one trade's bell ends up, after a job in the tea room.
fn resting_place(trade: Trade, level: tolerance.Level, is_on_vacation: Bool) -> Room? {
  var luck = Luck(1), body = Mouse(bed, edit luck)
  var tolerances = [Tolerance(9000); trade_count]
  tolerances[Int(trade)] = Tolerance(level)
  body.set_off(job_for(:plate, :collecting), foothold, false, edit luck)
  for _ in 0..300 { body.walk(0.1) }
  body.take_stock(Servant { tolerances })
  body.rest(if is_on_vacation { :on_vacation(0) } else { :on_call }, edit luck)
  for _ in 0..1000 { body.walk(0.1) }
  plan.room_at(body.walker.at)
}

test resting_place {
  :cooking, 3200, false  => :kitchen
  :dishes, 3200, false   => :scullery
  :beds, 3200, false     => :linen_room
  :laundry, 3200, false  => :laundry
  :stoking, 3200, false  => :coal_cellar
  :sweeping, 3200, false => :cinder_room
  :cooking, 3201, false  => :west_garret
  :cooking, 400, true    => none
}
