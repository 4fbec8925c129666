// Helpers for tests that run a world without the page.
import shading { Vec2 }
import ./chronicle { Event }
import ./plan { Room }
import ./world { World }

pub const in_library = Room.library.on_floor(100, 0)

// The house that every visit has, four minutes into its first day, with nothing touched.
pub fn settled() -> World {
  var world = World(1)
  run(edit world, 240)
  world
}

// It goes by whole ticks, so that no rounding builds up, unless it's given a page's frame rate.
pub fn run(edit world: World, seconds: Int, frame_rate: Int = 10) {
  for _ in 0..seconds * frame_rate { world.run_for(1 / F32(frame_rate)) }
}

pub fn middle_of(room: Room) -> Vec2 { room.on_floor(room.width() / 2, 0) }

// The rooms that have any soot on their floors.
pub fn sooty_rooms(world: World) -> List<Room> {
  Room.all.filter(room => world.count_in(world.layout.find(room, :floor), :used) > 0)
}

// What the chart's marks are for, with the oldest first.
pub fn events(world: World) -> List<Event> { world.chronicle.marks.map(mark => mark.event) }
