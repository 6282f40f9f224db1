// The canvas that the floor is drawn on.
import browser
import gpu
import graphics
import ../draw/scene
import ../floor/camera { Camera }
import ./session
import ./tags { Tags }

var screen: HTMLCanvasElement? = none
var has_gpu: Bool? = none
var camera = Camera(960.0, 600.0)

// A browser may take its GPU away, as after a long sleep, and then have none for a while.
task find_gpu {
  loop {
    @has_gpu = await gpu.start()
    if @has_gpu == true {
      await gpu.lost()
      @has_gpu = none
    }

    await sleep(2s)
  }
}

task paint {
  run while @has_gpu == true and @screen is some(canvas)

  loop {
    _ = await Window.next_frame()
    graphics.resize_to_display(canvas)
    @camera.resize(F64(max(canvas.client_width, 1)), F64(max(canvas.client_height, 1)))
    scene.draw(canvas, session.world, @camera.visible())
  }
}

pub view Stage() {
  <div class="stage">
    <canvas
      role="img"
      aria-label="A pencil factory from above, with belts, booths and heaps of waiting pencils."
      on.mount={@screen = element}
    ></canvas>
    <Tags camera={@camera}/>
    if @has_gpu == false {
      <p class="no-gpu">"The factory floor needs a browser that has WebGPU."</p>
    }
  </div>
}
