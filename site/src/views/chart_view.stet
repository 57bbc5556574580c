// The closing chart, with a slider that winds the evening back.
import browser
import icons { Icon }
import extra/zoomable { Zoomable }
import ../game
import ../picture/chart
import ../picture/paint
import ../rules/clock

const replay_ticks_per_millisecond = 0.6

pub view Chart() {
  var tick = game.tonight.tick

  action replay() {
    restart if running

    began = await Window.next_frame()
    @tick = 0
    while @tick < game.tonight.tick {
      now = await Window.next_frame()
      @tick = ((now - began) * replay_ticks_per_millisecond).to_int_clamped(0, game.tonight.tick)
    }
  }

  task repaint {
    restart on @tick

    await next_draw()
    pen = paint.pen_for(document.element("canvas#chart"), chart.sheet, 1.5) else return
    chart.draw(pen, game.tonight, @tick)
  }

  <section class="chart" aria-label="Closing chart">
    <Zoomable label="Chart">
      <canvas
        id="chart"
        width="2250"
        height="1182"
        role="img"
        aria-label="The four boats' routes"
      ></canvas>
    </Zoomable>
    <div class="timeline">
      <button on.click={if replay.running { replay.stop() } else { replay() }}>
        if replay.running {
          <Icon name={icons.pause}/>"Stop"
        } else {
          <Icon name={icons.play}/>"Replay"
        }
      </button>
      <input
        type="range"
        aria-label="Time on the chart"
        aria-valuetext={clock.time_of_day(@tick)}
        min="0"
        max={game.tonight.tick}
        value={@tick}
        on.input={
          replay.stop()
          @tick = value
        }
      />
      <span id="chart-time">{clock.time_of_day(@tick)}</span>
    </div>
    <p class="hint" id="banks">
      "The banks are drawn for the slider's time, {clock.time_of_day(@tick)}. A route that seems to cross a dry one passed when the tide was higher."
    </p>
    <p class="hint">
      "○ wore round · × ran aground · The arrows are the true wind, which no skipper could see."
    </p>
  </section>
}
