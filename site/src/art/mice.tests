import ../rules/trades { Good }

table good_in(load: Load) -> Good? {
  :clean_plate or :dinner or :dirty_plate => :plate
  :sheet or :dirty_sheet                  => :sheet
  :coal or :cinder                        => :coal
  :soot                                   => :soot
  :nothing or :sun_hat                    => none
}

test "each mouse is drawn where it is, holding what the rules say that it holds" {
  var world = World(1)
  world.run_for(80)
  for k, servant in world.house.servants {
    sprite = sprite_of(world, k, 0, none)
    expect sprite.at == world.mice[k].walker.at
    expect good_in(sprite.load) == Good.all.first_where(good => servant.carries(good))
  }
}

test "a load is changed by its stop at the bench" {
  var world = World(1)
  world.run_for(80)
  for k, servant in world.house.servants {
    job = servant.job else continue
    is_at_last_stop = world.mice[k].walker.stops_ahead().is_empty()
    load = load_of(job, world.mice[k])
    if is_at_last_stop and job.stage == :returning { expect load is :clean_plate | :sheet | :coal }
    if is_at_last_stop and job.stage == :delivering { expect load is :dinner | :sheet | :coal }
  }

  loads = sprites(world, 0, none).map(sprite => sprite.load)
  expect [Load.dirty_plate, :dirty_sheet, :cinder].all(dirty => loads.has(dirty))
}
