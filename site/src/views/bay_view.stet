// The canvas that the race is drawn on, and steering by pointing at it.
import browser
import icons { Icon }
import page { Rect }
import ../controls
import ../game
import ../picture/camera { Camera }
import ../picture/easel { Easel }
import ../picture/markers { Screen }
import ../picture/marks
import ../picture/paint
import ../picture/scene
import ../rules/geometry { Vector, at }

var is_cramped = false
var shows_whole_bay = false

// Even a small screen shows the whole bay at first, so that the player can see where to go.
fn lens(size: Vector) -> Camera {
  if @shows_whole_bay or game.phase is :loading | :ready { return camera.whole_bay(size) }

  camera.following(size, game.dhow.place)
}

// A finger that's down before the start steers from casting off. The loading's picture takes none,
// since it's gone by then, and wouldn't hear the finger lift.
fn touch(event: PointerEvent) {
  if event.button != 0 or game.phase is not :ready | :sailing { return }

  controls.put_finger(event.id, at(event.x, event.y))
  steer(at(event.width, event.height))
}

fn slide(event: PointerEvent) {
  controls.slide_finger(event.id, at(event.x, event.y))
  steer(at(event.width, event.height))
}

fn lift(event: PointerEvent) {
  controls.lift_finger(event.id)
  steer(at(event.width, event.height))
}

fn steer(size: Vector) {
  if game.is_sailing and controls.hands.fingers.steering() is some(pixel) {
    controls.steer_for(lens(size).place_at(pixel))
  }
}

// What hides parts of the picture, in its own pixels. The first is any that has scrolled off the
// top.
fn covers() -> List<Rect> {
  picture = page.rect(".bay") else return []
  boxes = [Rect { ..picture, height: -picture.y }]
    + [".callout", ".zoom", ".toasts", "#notices"].filter_map(page.rect)
  boxes.map(box => Rect { ..box, x: box.x - picture.x, y: box.y - picture.y })
}

fn animate(canvas: HTMLCanvasElement) {
  var picture = Easel(canvas)
  loop {
    size = await picture.next_frame()
    @is_cramped = camera.is_cramped(size)
    steer(size)
    pen = picture.draw(lens(size), game.tonight) else return
    if game.is_sailing {
      marks.draw_rehearsal(
        pen,
        controls.hands.rehearse_wear(
          game.dhow,
          game.breeze,
          game.tonight.evening.high_water,
          game.tonight.minute(),
        ),
      )
    }

    screen = Screen { size, lens: lens(size), covers: covers() }
    scene.draw_markers(pen, game.tonight, screen, paint.sharpness())
  }
}

pub view Bay() {
  <canvas
    class="bay"
    role="img"
    aria-label="The bay"
    on.pointerdown={touch(event)}
    on.pointermove={slide(event)}
    on.pointerup={lift(event)}
    on.pointercancel={lift(event)}
    on.mount={await animate(element)}
  ></canvas>
  if @is_cramped and game.phase is not :loading | :ready {
    <button
      class="icon zoom"
      aria-label="Show the whole bay"
      aria-pressed={@shows_whole_bay}
      on.click={@shows_whole_bay = not @shows_whole_bay}
    >
      <Icon name={icons.map}/>
    </button>
  }
}
