// One mouse, described for the viewer who's following it.
import shading { Vec2, vec2 }
import ../rules/ringing { Loudness }
import ../rules/servant { Job }
import ../rules/tolerance { Level }
import ../rules/trades { Trade }
import ./haunts
import ./plan { Room }
import ./world { World }

const first_names: List<Text> = """
  Abel Ada Agnes Albert Barnaby Basil Beatrix Bertie Cecily Clara Clement Daisy Dorcas Edith Edwin
  Effie Elsie Ernest Fern Florrie Gilbert Hattie Hazel Horace Ida Ivy Jasper Jemima Kit Lottie Mabel
  Maud Millie Ned Nellie Olive Oswald Pansy Percy Pip Polly Primrose Rosie Rufus Sidney Silas Tansy
  Tilly Toby Violet Walter Wilfred Winnie
  """.words()
  .list()
  .map(word => "{word}")

const name_starts: List<Text> = [
  "Bramble", "Button", "Candle", "Cheddar", "Crumb", "Nettle", "Thimble", "Tuppence",
]

const name_ends: List<Text> = ["by", "foot", "paw", "tail", "wick", "worth"]

// A click picks a mouse from this far away.
const picking_distance: F32 = 14

// `heard` is the loudest ringing for this trade that reaches the mouse now.
pub data Sensitivity { key trade: Trade, heard: Loudness, tolerance: Level }

pub data Portrait { name: Text, standing: Text, doing: Text, job: Job?, ears: List<Sensitivity> }

// The trade that's picked out comes first, since the other mice can hardly be seen.
pub fn mouse_near(world: World, at: Vec2, spotlight: Trade?) -> Size? {
  nearest_of(spotlight, world, at) else nearest_of(none, world, at)
}

fn nearest_of(only: Trade?, world: World, at: Vec2) -> Size? {
  var nearest: Size? = none, least = picking_distance
  for k, body in world.mice {
    if body.is_out_of_sight() or (only is some(trade) and not world.is_one_of(k, trade)) {
      continue
    }

    distance = (body.walker.at - vec2(0, 4) - at).length()
    if distance < least { (nearest, least) = (k, distance) }
  }

  nearest
}

pub fn portrait_of(world: World, k: Size) -> Portrait {
  (body, servant) = (world.mice[k], world.household.servants[k])
  place = plan.place_of(body.walker.at)
  Portrait {
    name: name_of(k),
    standing: if servant.is_let_go {
      "Was let go"
    } else if body.is_specialist {
      "One of the {body.trade.workers.lower_ascii()}"
    } else {
      "No trade yet"
    },
    doing: doing(world, k),
    job: servant.job,
    ears: Trade.all.map(trade => Sensitivity {
      trade,
      heard: Room.all
          .map(room => ringing.heard(world.bells.loudness(room, trade), room.bell(), place))
          .max()
        else 0,
      tolerance: servant.tolerance(trade),
    }),
  }
}

// No two mice have the same name.
fn name_of(k: Size) -> Text {
  (family, given) = (k / first_names.size, k % first_names.size)
  surname = (family + given * 7) % (name_starts.size * name_ends.size)
  "{first_names[given]} {name_starts[surname % name_starts.size]}{name_ends[surname / name_starts.size]}"
}

fn doing(world: World, k: Size) -> Text {
  if world.household.servants[k].job is some(job) {
    return errand(job, world.layout.sites[job.spot].room)
  }

  has_arrived = world.mice[k].walker.has_finished()
  match world.mice[k].purpose {
    :vacationing => if has_arrived { "At the seaside" } else { "Off to the seaside" }
    :leaving => if has_arrived { "Gone to live in the tree" } else { "Leaving for the tree" }
    :waiting(_) => "Listening for the next bell"
    else => if has_arrived { "Asleep in the attic" } else { "Going up to bed" }
  }
}

fn errand(job: Job, room: Room) -> Text {
  (fresh, used) = match job.good {
    :plate => ("a dinner", "a dirty plate")
    :sheet => ("a clean sheet", "a rumpled sheet")
    :coal => ("a lump of coal", "a cinder")
    :soot => ("soot", "some soot")
  }

  (place, workroom) =
    (room.title.lower_ascii(), haunts.workroom_of(job.trade()).title.lower_ascii())
  match job.stage {
    :fetching => "Fetching {fresh} for the {place}"
    :delivering => "Taking {fresh} to the {place}"
    :collecting => "Going for {used} in the {place}"
    :returning => "Taking {used} back by way of the {workroom}"
  }
}
