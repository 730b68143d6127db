// The canvas on which the forest is drawn.
import browser
import ./picture/backdrop
import ./picture/brush { Pen }
import ./picture/guides { Guides }
import ./picture/reel { Reel }
import ./picture/scene { Scenery }
import ./picture/space { Camera, Point, point }
import ./play
import ./pointing
import ./puzzles/puzzle { Puzzle }
import ./rules/grid { Grid }
import ./words

pub view Stage() {
  <canvas
    id="forest"
    class.swimmable={pointing.pointed is some(tile) and pointing.marks.range[tile]}
    role="img"
    aria-label={words.picture(play.attempt)}
    on.mount={await paint(element)}
    on.pointermove={pointing.point_at(event)}
    on.pointerleave={pointing.leave()}
    on.pointerdown={pointing.press(event)}
  ></canvas>
}

pub view Backdrop() {
  <canvas
    id="backdrop"
    key={play.puzzle.hour.name}
    aria-hidden="true"
    on.mount={await paint_backdrop(element)}
  ></canvas>
}

pub view Thumbnail(puzzle: Puzzle) {
  <canvas aria-hidden="true" on.mount={await paint_thumbnail(element, puzzle)}></canvas>
}

// The canvas has no size until its dialog has opened, which takes a frame.
fn paint_thumbnail(canvas: HTMLCanvasElement, puzzle: Puzzle) {
  start = puzzle.start()
  pen = canvas.get_context("2d") else return
  _ = await Window.next_frame()
  aim(canvas, pen, start.water.forest.grid)
  scene.draw(pen, Scenery(start.water.forest, puzzle.hour), Reel(start), Guides {}, 0.0)
}

fn paint_backdrop(canvas: HTMLCanvasElement) {
  pen = canvas.get_context("2d") else return
  loop {
    backdrop.draw(pen, clear(canvas, pen), play.puzzle.hour)
    await Window.wait_for(["resize"])
  }
}

fn paint(canvas: HTMLCanvasElement) {
  pen = canvas.get_context("2d") else return
  var last_frame = await Window.next_frame()
  loop {
    aim(canvas, pen, play.attempt.water.forest.grid)

    // Stopping the clock stills the ripples and the leaves, and leaves the moves to play as usual.
    time = if Window.matches_media("(prefers-reduced-motion: reduce)") {
      0.0
    } else {
      last_frame / 1000.0
    }

    scene.draw(pen, play.scenery, play.film, pointing.marks, time)

    now = await Window.next_frame()
    play.advance((now - last_frame) / 1000.0)
    last_frame = now
  }
}

// Wipes the canvas, and sets its pen to draw in the picture's units.
fn aim(canvas: HTMLCanvasElement, pen: Pen, grid: Grid) {
  camera = Camera.fitting(grid, clear(canvas, pen))
  pen.transform(camera.scale, 0, 0, camera.scale, camera.origin.x, camera.origin.y)
}

// Gives the canvas a pixel for each of the screen's, wipes it, and returns its size in CSS pixels.
fn clear(canvas: HTMLCanvasElement, pen: Pen) -> Point {
  size = point(F64(canvas.client_width), F64(canvas.client_height))
  density = min(window.device_pixel_ratio, 2.0)
  width = (size.x * density).to_int_clamped(1, 8192)
  height = (size.y * density).to_int_clamped(1, 8192)
  if canvas.width != width or canvas.height != height {
    canvas.width = width
    canvas.height = height
  }

  pen.set_transform(density, 0, 0, density, 0, 0)
  pen.clear_rect(0, 0, size.x, size.y)
  size
}
