import shading { vec2 }
import ./plan { Room }

fn sooty_after_spill(at: Vec2) -> List<layout.Site> {
  layout = Layout()
  var household = layout.empty_household(), luck = Luck(1), spills = Spills()
  has_fallen = spills.spill(at, edit household, layout, edit luck)
  sooty = List.filled_by(layout.sites.size, k => k).filter(k => household.spots[k].holds(:soot))
  expect spills.clouds.is_empty() == sooty.is_empty() and has_fallen != sooty.is_empty()
  sooty.map(k => layout.sites[k])
}

test "soot falls below where it's spilled, and stays in that room" {
  at = Room.library.on_floor(250, -1)
  sooty = sooty_after_spill(at)
  expect sooty.size > 15
  expect sooty.all(site => site.room == :library and (site.at.x - at.x).abs() < spill_radius)
}

expect sooty_after_spill(vec2(1400, 480)).is_empty()
expect sooty_after_spill(vec2(330, 300)).is_empty()
