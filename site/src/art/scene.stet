// Draws the world, from back to front.
import browser
import gpu
import graphics { Frame, RenderPass }
import shading { Camera2d, black }
import ../life/carpets
import ../life/layout { Layout }
import ../life/world { World }
import ../rules/trades { Trade }
import ./bells
import ./dolls
import ./exterior
import ./festivities
import ./fires
import ./furniture
import ./garden
import ./goods
import ./lighting
import ./marker
import ./mice
import ./rooms { Interior }
import ./sketch { Shape, sketched }
import ./sky { Look }
import ./soot
import ./trimmings
import ./workrooms

// The parts of the picture that never change, which stay on the GPU.
pub type Scene {
  outdoors: gpu.Buffer<Shape>,
  interiors: gpu.Buffer<Interior>,
  backs: gpu.Buffer<Shape>,
  tables: gpu.Buffer<Shape>,
  cut_edges: gpu.Buffer<Shape>,
}

pub fn Scene.new() -> Scene {
  layout = Layout()
  Scene {
    outdoors: sketched((edit picture) => {
      exterior.add_shell(edit picture)
      garden.add_all(edit picture)
    }),
    interiors: gpu.Buffer.of(rooms.interiors()),
    backs: sketched((edit picture) => {
      workrooms.add_all(edit picture)
      furniture.add_backs(edit picture, layout)
      bells.add_boards(edit picture, layout)
    }),
    tables: sketched((edit picture) => furniture.add_tables(edit picture, layout)),
    cut_edges: sketched((edit picture) => exterior.add_cut_edges(edit picture)),
  }
}

pub fn Scene.draw(
  self,
  canvas: HTMLCanvasElement,
  camera: Camera2d,
  world: World,
  spotlight: Trade?,
  followed: Size?,
) {
  frame = Frame.new(canvas)
  look = Look(world.seconds(), camera.size.y / F32(frame.height))
  frame.render_to_screen(black, (edit pass) => {
    pass.camera = camera
    @draw_outdoors(edit pass, look)
    @draw_rooms(edit pass, world, look)
    @draw_furnishings(edit pass, world, look)
    draw_lighting(edit pass, world, look)
    draw_mice(edit pass, world, look, spotlight)
    @draw_cut_edges(edit pass, look)
    draw_bells(edit pass, world, look)
    draw_overlays(edit pass, world, look, followed)
  })
}

fn Scene.draw_outdoors(self, edit pass: RenderPass, look: Look) {
  sun_and_moon = sketched((edit picture) => trimmings.add_sun_and_moon(edit picture, look))
  clouds = sketched((edit picture) => trimmings.add_clouds(edit picture, look))
  rooftop = sketched((edit picture) => trimmings.add_rooftop(edit picture, look))
  light = look.outdoor_light()

  pass.fill(pixel => look.heavens(pixel.position_2d()))
  sketch.draw(edit pass, sun_and_moon, look)
  sketch.draw(edit pass, clouds, look, light)
  pass.fill_with_alpha(:premultiplied, pixel => look.landscape(pixel.position_2d()))
  sketch.draw(edit pass, @outdoors, look, light)
  sketch.draw(edit pass, rooftop, look, light)
}

// Some lamplight falls on them, so that the rooms' names can be read at night.
fn Scene.draw_cut_edges(self, edit pass: RenderPass, look: Look) {
  light = look.outdoor_light().mix(shading.rgb(1, 0.85, 0.65), 0.4)
  sketch.draw(edit pass, @cut_edges, look, light)
}

fn Scene.draw_rooms(self, edit pass: RenderPass, world: World, look: Look) {
  steps = gpu.Buffer.of(world.carpets.steps)
  pass.draw_quads(
    @interiors,
    :replace,
    room => room.quad(),
    (pixel, room) => {
      at = pixel.position_2d()
      room.color_at(at, carpets.steps_at(steps.items(), at), look.pixel_size).opaque()
    },
  )
}

fn Scene.draw_furnishings(self, edit pass: RenderPass, world: World, look: Look) {
  family = sketched((edit picture) => dolls.add_all(edit picture, world, look.time))
  things = sketched((edit picture) => {
    goods.add_all(edit picture, world)
    soot.add_heaps(edit picture, world)
    festivities.add_all(edit picture, world.banquet, look.time)
    trimmings.add_steam(edit picture, look)
  })

  sketch.draw(edit pass, @backs, look)
  sketch.draw(edit pass, family, look)
  sketch.draw(edit pass, @tables, look)
  sketch.draw(edit pass, things, look)
  pass.draw_quads(
    gpu.Buffer.of(fires.all(world)),
    :alpha,
    fire => fire.quad(),
    (pixel, fire) => fire.color_at(pixel.position_2d(), look.time),
  )
}

fn draw_mice(edit pass: RenderPass, world: World, look: Look, spotlight: Trade?) {
  pass.draw_quads(
    gpu.Buffer.of(mice.sprites(world, look.time, spotlight)),
    :premultiplied,
    sprite => sprite.quad(),
    (pixel, sprite) => sprite.color_at(pixel.position_2d(), look),
  )
}

fn draw_lighting(edit pass: RenderPass, world: World, look: Look) {
  pass.draw_quads(
    gpu.Buffer.of(lighting.all(world)),
    :multiply,
    room => room.quad(),
    (pixel, room) => room.color_at(pixel.position_2d(), look).opaque(),
  )
}

fn draw_bells(edit pass: RenderPass, world: World, look: Look) {
  sprites = bells.sprites(world)
  draw_ripples(edit pass, sprites.filter(bell => not bell.is_muffled), look)
  pass.draw_quads(
    gpu.Buffer.of(sprites),
    :premultiplied,
    bell => bell.quad(),
    (pixel, bell) => bell.color_at(pixel.position_2d(), look),
  )

  // The muffled ripples go over the cloth, which would hide most of them.
  room = world.muffled_room() else return
  cloth = sketched((edit picture) => bells.add_cloth(edit picture, world.layout, room))
  sketch.draw(edit pass, cloth, look)
  draw_ripples(edit pass, sprites.filter(bell => bell.is_muffled), look)
}

fn draw_ripples(edit pass: RenderPass, sprites: [bells.Sprite], look: Look) {
  pass.draw_quads(
    gpu.Buffer.of(sprites),
    :alpha,
    bell => bell.ripple_quad(),
    (pixel, bell) => bell.ripple_at(pixel.position_2d(), look),
  )
}

fn draw_overlays(edit pass: RenderPass, world: World, look: Look, followed: Size?) {
  overlays = sketched((edit picture) => {
    for cloud in world.spills.clouds { soot.add_cloud(edit picture, cloud) }
    if followed is some(k) { marker.add(edit picture, world.mice[k], look.time) }
  })

  sketch.draw(edit pass, overlays, look)
}
