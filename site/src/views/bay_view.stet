// The canvas that the race is drawn on, and steering by pointing at it.
import browser
import icons { Icon }
import page { Rect }
import ../game
import ../picture/backdrop { Backdrop }
import ../picture/camera { Camera }
import ../picture/markers { Screen }
import ../picture/marks
import ../picture/paint
import ../picture/scene
import ../rules/geometry { Vector, at }

// While a button or a finger is down, this is where it is, in pixels.
var pointer: Vector? = none
var is_cramped = false
var shows_whole_bay = false

// Even a small screen shows the whole bay at first, so that the player can see where to go.
fn lens(size: Vector) -> Camera {
  if @shows_whole_bay or game.phase is :loading | :ready { return camera.whole_bay(size) }

  camera.following(size, game.dhow.place)
}

fn point(event: PointerEvent) {
  if not game.is_sailing { return }

  @pointer = at(event.x, event.y)
  follow_pointer(at(event.width, event.height))
}

fn follow_pointer(size: Vector) {
  if @pointer is some(pixel) { game.steer_for(lens(size).place_at(pixel)) }
}

task drop_pointer {
  restart on game.phase

  @pointer = none
}

// What hides parts of the picture, in its own pixels. The first is any that has scrolled off the
// top.
fn covers() -> List<Rect> {
  picture = page.rect(".bay") else return []
  boxes = [Rect { ..picture, height: -picture.y }]
    + [".callout", ".zoom", ".toasts", "#notices"].filter_map(page.rect)
  boxes.map(box => Rect { ..box, x: box.x - picture.x, y: box.y - picture.y })
}

fn animate(canvas: HTMLCanvasElement) {
  var scenery = Backdrop()
  loop {
    seconds = await scene.next_frame()
    size = paint.size_of(canvas)
    @is_cramped = camera.is_cramped(size)
    follow_pointer(size)
    sharpness = paint.sharpness()
    pen = paint.pen_for(canvas, lens(size), sharpness) else return
    scenery.draw(pen, lens(size), sharpness, game.tonight)
    scene.draw(pen, game.tonight, seconds)
    if game.is_sailing {
      marks.draw_rehearsal(
        pen,
        game.hands.rehearse_wear(
          game.dhow,
          game.breeze,
          game.tonight.evening.high_water,
          game.tonight.minute(),
        ),
      )
    }

    screen = Screen { size, lens: lens(size), covers: covers() }
    scene.draw_markers(pen, game.tonight, screen, sharpness)
  }
}

pub view Bay() {
  <canvas
    class="bay"
    role="img"
    aria-label="The bay"
    on.pointerdown={if event.button == 0 { point(event) }}
    on.pointermove={if @pointer is not none { point(event) }}
    on.pointerup={@pointer = none}
    on.pointercancel={@pointer = none}
    on.mount={await animate(element)}
  ></canvas>
  if @is_cramped and game.phase is not :loading | :ready {
    <button
      class="icon zoom"
      aria-label="Show the whole bay"
      aria-pressed={@shows_whole_bay}
      on.click={@shows_whole_bay = not @shows_whole_bay}
    >
      <Icon name={icons.map}/>
    </button>
  }
}
