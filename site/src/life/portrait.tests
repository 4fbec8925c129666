import ./staff { mouse_count }

expect Set.of(List.filled_by(mouse_count, k => name_of(k))).size == mouse_count

test "a click picks the mouse under it, and none in the empty sky" {
  world = World(1)
  expect mouse_near(world, world.mice[700].walker.at - vec2(0, 4), none) == 700
  expect mouse_near(world, vec2(1400, 0), none) is none
  expect portrait_of(world, 700).doing == "Asleep in the attic"
}

test "a portrait has the mouse's own tolerances, and the ringing where it stands" {
  var world = World(1)
  world.run_for(40)
  place = plan.place_of(world.mice[5].walker.at)
  for ear in portrait_of(world, 5).ears {
    chores = world.household.spots.filter(spot => spot.is_neglected() and spot.trade() == ear.trade)
    expect chores.map(spot => ringing.heard(spot.loudness, spot.bell, place)).max() == ear.heard
    expect ear.tolerance == world.household.servants[5].tolerance(ear.trade)
  }
}

test "an errand says what's being carried, and where" {
  job = Job { spot: 0, good: :plate, stage: :delivering, heard: 900, tolerated: 500 }
  expect errand(job, :tea_room) == "Taking a dinner to the tea room"
  expect errand(Job { ..job, stage: :returning }, :tea_room)
    == "Taking a dirty plate back by way of the scullery"
}

test "a portrait tells of that mouse's own trade and job" {
  var world = World(1), errands = 0
  world.run_for(80)
  for k, body in world.mice {
    (portrait, job) = (portrait_of(world, k), world.household.servants[k].job)
    expect portrait.job == job
    expect (portrait.standing == "No trade yet") == not body.is_specialist
    expect portrait.standing.ends_with(body.trade.workers.lower_ascii()) == body.is_specialist
    if job is some(current) and current.stage != :returning {
      room = plan.room_at(world.layout.sites[current.spot].at) else panic("it's in no room")
      expect portrait.doing.ends_with(room.title.lower_ascii())
      errands += 1
    }
  }

  expect errands > 200
}

test "a mouse's card says that it was let go, and it can't be clicked once it's in the tree" {
  var world = World(1)
  world.run_for(80)
  world.set_staff(300)
  for k, servant in world.household.servants {
    portrait = portrait_of(world, k)
    expect (portrait.standing == "Was let go") == servant.is_let_go
    expect (portrait.doing == "Leaving for the tree") == (servant.is_let_go and servant.job is none)
  }

  world.run_for(120)
  expect world.household.departures.all(
    k => portrait_of(world, k).doing == "Gone to live in the tree"
  )
  expect mouse_near(world, haunts.tree_foot, none) is none

  world.set_staff(600)
  k = mouse_near(world, haunts.tree_foot, none) else panic("nobody has come out")
  expect portrait_of(world, k).standing == "No trade yet"
}
