import browser
import ./picture/camera
import ./picture/scene
import ./rules/evening { Evening }
import ./rules/race { Race }

var tonight = Race(Evening(1))

fn animate(canvas: HTMLCanvasElement) {
  loop {
    now = await Window.next_frame()
    lens = camera.whole_bay(scene.size_of(canvas))
    pen = scene.pen_for(canvas, lens, window.device_pixel_ratio) else return
    scene.draw(pen, lens, @tonight, now / 1000.0)
  }
}

view Page() {
  <main>
    <canvas class="bay" role="img" aria-label="The bay" on.mount={await animate(element)}></canvas>
  </main>
}
