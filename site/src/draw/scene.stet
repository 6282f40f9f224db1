// Draws the whole world, from the floor up.
import browser
import graphics { Frame }
import shading { Camera2d }
import ../world { World, seconds_per_second }
import ./belts
import ./bins
import ./blots
import ./booths
import ./fumes
import ./ground
import ./ink { Ink }
import ./marks { Marks }
import ./pencils
import ./suds
import ./traffic

// The shaders' clock starts over after this many of the factory's seconds, to keep it precise.
const clock_period = 2_736_000

pub fn draw(canvas: HTMLCanvasElement, world: World, marks: Marks, visible: Camera2d) {
  frame = Frame.new(canvas)
  seconds = F64(world.factory.now % clock_period) + world.spare
  ink = Ink { pixel: visible.size.y / F32(frame.height), time: F32(seconds / seconds_per_second) }
  frame.render_to_screen(ground.outside, (edit pass) => {
    pass.camera = visible
    ground.draw(edit pass, ink)
    blots.draw(edit pass, world.stains.all, ink)
    belts.draw(edit pass, world, ink)
    pencils.draw(edit pass, traffic.riding(world) + traffic.waiting(world), ink)
    booths.draw(edit pass, world, ink)
    bins.draw(edit pass, world, ink)
    fumes.draw(edit pass, booths.slots(world), ink)
    suds.draw(edit pass, world, ink)
    marks.draw(edit pass, ink)
  })
}
