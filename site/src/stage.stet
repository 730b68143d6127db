// The canvases, and the loops that paint them.
import browser
import ./maker/easel
import ./navigation
import ./picture/backdrop
import ./picture/brush { Pen }
import ./picture/frame { Frame }
import ./picture/guides { Guides }
import ./picture/hour { Hour }
import ./picture/scene { Layer, Scenery }
import ./picture/space { Camera, Point, point }
import ./picture/water { Waters }
import ./play
import ./pointing
import ./rules/design { Design }
import ./rules/forest { Forest }
import ./rules/grid { Grid }
import ./rules/link
import ./words

pub view Stage() {
  <div
    id="forest"
    class.swimmable={pointing.pointed is some(tile) and pointing.marks.range[tile]}
    role="img"
    aria-label={words.picture(play.attempt)}
    on.pointermove={pointing.point_at(event)}
    on.pointerleave={pointing.leave()}
    on.pointerdown={pointing.press(event)}
  >
    <Layers/>
  </div>
}

// These show the maker's forest while that's open, and otherwise the game.
pub view Layers() {
  for layer in Layer.all {
    <canvas class="layer-{layer.name}" on.mount={await keep_layer_painted(element, layer)}></canvas>
  }
}

pub live shown = match navigation.showing {
  :game(_) => play.film.frame()
  :maker(_, forest) => easel.frame_of(forest.design)
}

live scenery = match navigation.showing {
  :game(_) => play.scenery
  :maker(_, _) => easel.scenery_of(@shown)
}

live marks = match navigation.showing {
  :game(_) => pointing.marks
  :maker(_, forest) => easel.marks_on(forest.design)
}

pub live shown_grid = @shown.waters.after.forest.grid
live light = @scenery.light

// All that a layer's look depends on. It's painted again whenever this changes.
data Subject {
  size: Point,
  density: F64,
  forest: Frozen<Forest>,
  light: Hour,
  waters: Waters?,
  frame: F64?,
}

fn keep_layer_painted(canvas: HTMLCanvasElement, layer: Layer) {
  pen = pen_for(canvas, :layer(layer)) else return
  var painted: Subject? = none
  loop {
    now = await Window.next_frame()
    subject = Subject {
      size: size_of(canvas),
      density: density(),
      forest: @shown.waters.after.forest,
      light: @light,
      waters: if layer == :ground { @shown.waters } else { none },
      frame: if layer == :life { now } else { none },
    }

    if subject == painted { continue }
    render(canvas, pen, :layer(layer), now: now)
    painted = subject
  }
}

pub view Backdrop() {
  <canvas
    id="backdrop"
    key={@light.name}
    aria-hidden="true"
    on.mount={await keep_backdrop_painted(element)}
  ></canvas>
}

fn keep_backdrop_painted(canvas: HTMLCanvasElement) {
  pen = pen_for(canvas, :backdrop) else return
  loop {
    render(canvas, pen, :backdrop)
    await Window.wait_for(["resize"])
  }
}

pub view Thumbnail(design: Design, light: Hour = :morning) {
  <canvas
    key={link.write_design(design)}
    aria-hidden="true"
    on.mount={await paint_thumbnail(element, design, light)}
  ></canvas>
}

// The canvas has no size until its dialog has opened, which takes a frame.
fn paint_thumbnail(canvas: HTMLCanvasElement, design: Design, light: Hour) {
  start = Frame.of(design, water.relief_of(Frozen.of(design.chart().forest)))
  _ = await Window.next_frame()
  picture = Picture.thumbnail(start, Scenery(start, light))
  render(canvas, pen_for(canvas, picture) else return, picture)
}

// What a canvas shows.
type Picture = layer(Layer) | backdrop | thumbnail(Frame, Scenery)

// When the browser's graphics restart, it gives each canvas back blank. So whatever gets a pen here
// has its picture painted again then.
fn pen_for(canvas: HTMLCanvasElement, picture: Picture) -> Pen? {
  pen = try canvas.get_context("2d")
  canvas.on_contextrestored(event => render(canvas, pen, picture, now: event.time_stamp))
  pen
}

// Only a layer moves with the time.
fn render(canvas: HTMLCanvasElement, pen: Pen, picture: Picture, now: F64 = 0.0) {
  match picture {
    :layer(layer) => {
      aim(canvas, pen, @shown_grid)
      scene.draw(pen, layer, @scenery, @shown, @marks, ambient_time(now))
    }
    :backdrop => {
      wipe(canvas, pen)
      backdrop.draw(pen, size_of(canvas), @light)
    }
    :thumbnail(start, setting) => {
      aim(canvas, pen, start.waters.after.forest.grid)
      for layer in Layer.all { scene.draw(pen, layer, setting, start, Guides {}, 0.0) }
    }
  }
}

// Stopping this clock stills the ripples and the wildlife, and leaves the moves to play as usual.
fn ambient_time(now: F64) -> F64 {
  if Window.matches_media("(prefers-reduced-motion: reduce)") { 0.0 } else { now / 1000.0 }
}

fn size_of(canvas: HTMLCanvasElement) -> Point {
  point(F64(canvas.client_width), F64(canvas.client_height))
}

// More than two pixels to a CSS pixel would cost time and show nothing.
fn density() -> F64 { min(window.device_pixel_ratio, 2.0) }

// Wipes the canvas, and sets its pen to draw in the picture's units.
fn aim(canvas: HTMLCanvasElement, pen: Pen, grid: Grid) {
  wipe(canvas, pen)
  camera = Camera.fitting(grid, size_of(canvas))
  pen.transform(camera.scale, 0, 0, camera.scale, camera.origin.x, camera.origin.y)
}

// Gives the canvas a pixel for each of the screen's, and sets its pen to draw in CSS pixels.
fn wipe(canvas: HTMLCanvasElement, pen: Pen) {
  pixels = size_of(canvas) * density()
  (width, height) = (pixels.x.to_int_clamped(1, 8192), pixels.y.to_int_clamped(1, 8192))
  if canvas.width != width or canvas.height != height {
    canvas.width = width
    canvas.height = height
  }

  pen.reset_transform()
  pen.clear_rect(0, 0, width, height)
  pen.scale(density(), density())
}
