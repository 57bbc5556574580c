// The sea, the sky and the town change slowly and are costly to paint. So they're kept on a canvas
// of their own, which is repainted a few times a second.
import browser
import ../rules/crew { player }
import ../rules/race { Race }
import ./camera { Camera }
import ./light { Light }
import ./paint { Pen }
import ./sea
import ./sky
import ./town

// In this time the surf line moves by less than a pixel.
const ticks_between_paintings = 12

data Subject { evening: Int, moment: Int, draft: F64, camera: Camera, sharpness: F64 }

pub type Backdrop { canvas: HTMLCanvasElement, painted: Subject? = none }

pub fn Backdrop.new() -> Backdrop { Backdrop { canvas: document.create_element("canvas") } }

pub fn Backdrop.draw(edit self, pen: Pen, lens: Camera, sharpness: F64, race: Race) {
  wide = lens.widened()
  subject = Subject {
    evening: race.evening.number,
    moment: race.tick / ticks_between_paintings,
    draft: race.entrant(player).boat.draft(),
    camera: wide,
    sharpness,
  }

  if @painted != subject {
    repaint(@canvas, subject, race)
    @painted = subject
  }

  pen.draw_image(@canvas, wide.corner.x, wide.corner.y, wide.span.x, wide.span.y)
}

fn repaint(canvas: HTMLCanvasElement, subject: Subject, race: Race) {
  pen = paint.pen_for(canvas, subject.camera, subject.sharpness) else return
  light = Light(race.minute(), race.minute())
  sea.draw(pen, subject.camera, light, race.tide(), subject.draft)
  sky.draw(pen, subject.camera, light)
  town.draw(pen, light)
}
