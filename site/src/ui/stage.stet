// The canvas that the floor is drawn on.
import browser
import gpu
import graphics
import ../draw/marks { Marks }
import ../draw/scene
import ./pointer
import ./session
import ./tags { Tags }

var screen: HTMLCanvasElement? = none
var has_gpu: Bool? = none

// A browser may take its GPU away, as after a long sleep, and then have none for a while.
task find_gpu {
  loop {
    @has_gpu = await gpu.start()
    if @has_gpu == true {
      await gpu.lost()
      @has_gpu = none
    }

    await sleep(2s)
  }
}

task paint {
  run while @has_gpu == true and @screen is some(canvas)

  loop {
    _ = await Window.next_frame()
    graphics.resize_to_display(canvas)
    pointer.resize(F64(max(canvas.client_width, 1)), F64(max(canvas.client_height, 1)))
    marks = Marks(session.world, session.hand, session.selected)
    scene.draw(canvas, session.world, marks, pointer.camera.visible())
  }
}

pub view Stage() {
  live cursor: Literal = match session.hand.target(session.world) else :floor {
    :new_route(_) | :more_steps(_) => "drawing"
    :floor => "resting"
    else => if session.hand.grip is none { "reaching" } else { "holding" }
  }

  <div class="stage">
    <canvas
      id="floor"
      role="img"
      aria-label="A pencil factory from above, with belts, booths and heaps of waiting pencils."
      tabindex="0"
      class={@cursor}
      on.mount={@screen = element}
      on.pointerdown={pointer.press(event)}
      on.pointermove={pointer.move(event)}
      on.pointerup={pointer.lift(event)}
      on.pointercancel={pointer.cancel(event)}
      on.pointerleave={session.leave()}
      on.wheel.prevent={pointer.turn_wheel(event)}
      on.keydown={pointer.press_key(event)}
    ></canvas>
    <Tags camera={pointer.camera}/>
    if @has_gpu == false {
      <p class="no-gpu">"The factory floor needs a browser that has WebGPU."</p>
    }
  </div>
}
