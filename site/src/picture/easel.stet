// A canvas on which a race is painted, frame after frame.
import browser
import ../rules/geometry { Vector }
import ../rules/race { Race }
import ./backdrop { Backdrop }
import ./camera { Camera }
import ./paint { Pen }
import ./scene

pub type Easel { canvas: HTMLCanvasElement, scenery: Backdrop, seconds: F64 = 0.0 }

pub fn Easel.new(canvas: HTMLCanvasElement) -> Easel { Easel { canvas, scenery: Backdrop() } }

// Waits until it's time to paint, and gives the canvas's size in pixels.
pub fn Easel.next_frame(edit self) -> Vector {
  @seconds = await scene.next_frame()
  paint.size_of(@canvas)
}

// Paints the backdrop and the scene, and gives the pen for anything that goes over them.
pub fn Easel.draw(edit self, lens: Camera, race: Race, has_marks: Bool = true) -> Pen? {
  sharpness = paint.sharpness()
  pen = try paint.pen_for(@canvas, lens, sharpness)
  @scenery.draw(pen, lens, sharpness, race)
  scene.draw(pen, race, @seconds, has_marks: has_marks)
  pen
}
