// Draws the world, from back to front.
import browser
import gpu
import graphics { Frame, RenderPass }
import shading { Camera2d, black }
import ../life/carpets
import ../life/layout { Layout }
import ../life/world { World }
import ./bells
import ./dolls
import ./exterior
import ./fires
import ./furniture
import ./garden
import ./goods
import ./mice
import ./rooms { Interior }
import ./sketch { Shape, Sketch }
import ./sky { Look }
import ./workrooms

// The parts of the picture that never change, which stay on the GPU.
pub type Scene {
  outdoors: gpu.Buffer<Shape>,
  interiors: gpu.Buffer<Interior>,
  backs: gpu.Buffer<Shape>,
  tables: gpu.Buffer<Shape>,
  cut_edges: gpu.Buffer<Shape>,
}

pub fn Scene.new() -> Scene {
  house = Layout()
  var outdoors = Sketch {}, backs = Sketch {}, tables = Sketch {}
  exterior.add_shell(edit outdoors)
  garden.add_all(edit outdoors)
  workrooms.add_all(edit backs)
  furniture.add_backs(edit backs, house)
  furniture.add_tables(edit tables, house)
  Scene {
    outdoors: gpu.Buffer.of(outdoors.shapes),
    interiors: gpu.Buffer.of(rooms.interiors()),
    backs: gpu.Buffer.of(backs.shapes),
    tables: gpu.Buffer.of(tables.shapes),
    cut_edges: gpu.Buffer.of(exterior.cut_edges()),
  }
}

pub fn Scene.draw(self, canvas: HTMLCanvasElement, camera: Camera2d, world: World) {
  frame = Frame.new(canvas)
  look = Look(F32(world.ticks) * 0.1, 0.4, camera.size.y / F32(frame.height))
  var family = Sketch {}, things = Sketch {}
  dolls.add_all(edit family, world, look.time)
  goods.add_all(edit things, world)
  frame.render_to_screen(black, (edit pass) => {
    pass.camera = camera
    pass.fill(pixel => look.backdrop(pixel.position_2d()))
    sketch.draw(edit pass, @outdoors, look, light: look.outdoor_light())
    @draw_rooms(edit pass, world, look)
    sketch.draw(edit pass, @backs, look)
    sketch.draw(edit pass, gpu.Buffer.of(family.shapes), look)
    sketch.draw(edit pass, @tables, look)
    sketch.draw(edit pass, gpu.Buffer.of(things.shapes), look)
    pass.draw_quads(
      gpu.Buffer.of(fires.all(world)),
      :alpha,
      fire => fire.quad(),
      (pixel, fire) => fire.color_at(pixel.position_2d(), look.time),
    )
    pass.draw_quads(
      gpu.Buffer.of(mice.sprites(world, look.time)),
      :premultiplied,
      sprite => sprite.quad(),
      (pixel, sprite) => sprite.color_at(pixel.position_2d(), look),
    )
    sketch.draw(edit pass, @cut_edges, look)
    draw_bells(edit pass, world, look)
  })
}

fn Scene.draw_rooms(self, edit pass: RenderPass, world: World, look: Look) {
  steps = gpu.Buffer.of(world.carpets.steps)
  pass.draw_quads(
    @interiors,
    :replace,
    room => room.quad(),
    (pixel, room) => {
      at = pixel.position_2d()
      room.color_at(at, carpets.steps_at(steps.items(), at), look.pixel_size).opaque()
    },
  )
}

fn draw_bells(edit pass: RenderPass, world: World, look: Look) {
  sprites = gpu.Buffer.of(bells.sprites(world))
  pass.draw_quads(
    sprites,
    :alpha,
    bell => bell.ripple_quad(),
    (pixel, bell) => bell.ripple_at(pixel.position_2d(), look),
  )
  pass.draw_quads(
    sprites,
    :premultiplied,
    bell => bell.quad(),
    (pixel, bell) => bell.color_at(pixel.position_2d(), look),
  )
}
