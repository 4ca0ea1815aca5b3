// Paints each frame. The parts that are slow to paint are kept on canvases of their own, and are
// only painted again when they change.
import browser
import ../playback { Playback, distance_reached, dive_along }
import ../rules/chart { Chart }
import ../rules/design { ground_in }
import ../rules/forecast { Forecast }
import ../rules/game { Game }
import ../rules/grid { Cell, Corner, Seam, Tide, all_cells, columns, rows }
import ./ice { paint_ice }
import ./land { paint_land }
import ./marks { paint_frame, paint_game_cracks, paint_hairlines, paint_hint, paint_tip }
import ./mesh { Mesh }
import ./overlay { paint_forecast, paint_route, paint_snags }
import ./painting { Pen, apart, fitted_pen, is_away, is_wiped, repaint_near }
import ./pod { Course, Pod, Whale }
import ./point { Point, flow }
import ./water { paint_current, paint_water }
import ./whales { paint_blow, paint_breath, paint_shadows, paint_whales }

const slack_current = 0.5

// All that a frame shows.
pub data Scene {
  game: Game,
  forecast: Forecast,
  playback: Playback?,
  elapsed: F64,
  hint: List<Seam>,
  tip: Corner?,
}

// All that a frame of the editor shows. The pod may be anywhere, even on land.
pub data Draft {
  chart: Chart,
  pod: Cell,
  tide: Tide,
  forecast: Forecast,
  shows_start: Bool,
  cell: Cell?,  // The cursor is this or the tip, as the brush needs.
  tip: Corner?,
}

// A painter suits one chart at one size.
pub type Painter {
  pub readonly chart: Chart,
  width: Int,
  pen: Pen,
  mesh: Mesh,
  water: Pen,
  land: Pen,
  sheet: IceLayer,
  slabs: IceLayer,
  pod: Pod = Pod(),
  time: F64 = 0.0,
  current: Point = Point {},  // In cells a second.
  drift: Point = Point {},
}

data IceLayer { pen: Pen, area: Path2D, cells: Set<Cell> = Set() }

pub fn Painter.new(canvas: HTMLCanvasElement, width: Int, chart: Chart) -> Painter {
  mesh = Mesh(chart)
  (water, land) = (new_layer(width), new_layer(width))
  paint_water(water, mesh, chart)
  paint_land(land, mesh, chart.land)
  Painter {
    chart,
    width,
    pen: fitted_pen(canvas, width),
    mesh,
    water,
    land,
    sheet: IceLayer { pen: new_layer(width), area: Path2D() },
    slabs: IceLayer { pen: new_layer(width), area: Path2D() },
  }
}

// A new painter, on the same canvas and at the same size.
pub fn Painter.for_chart(self, chart: Chart) -> Painter { Painter(@pen.canvas, @width, chart) }

// Whether it's time for a new painter, because of the size or because the browser has wiped one of
// its canvases. That waits until the page's own canvas can be painted again.
pub fn Painter.is_spent(self, width: Int) -> Bool {
  if is_away(@pen) { return false }
  @width != width or [@pen, @water, @land, @sheet.pen, @slabs.pen].any(pen => is_wiped(pen))
}

fn new_layer(width: Int) -> Pen { fitted_pen(document.create_element("canvas"), width) }

fn IceLayer.update(edit self, mesh: Mesh, chart: Chart, cells: Set<Cell>) {
  if @cells.same_as(cells) { return }
  @cells = cells
  @area = mesh.area(cells)
  @pen.clear_rect(0, 0, columns, rows)
  paint_ice(@pen, mesh, chart, cells)
}

fn Painter.show(self, layer: Pen) { @pen.draw_image(layer.canvas, 0, 0, columns, rows) }

fn current_in(scene: Scene) -> Point {
  if scene.playback is some(playback) and playback.swum(scene.elapsed) < 0.0 {
    return flow(playback.passage.tide) * 2.2
  }

  scene.game.tide().map(tide => flow(tide) * slack_current) else Point {}
}

fn course_in(scene: Scene) -> Course {
  playback = scene.playback else return Course { route: [scene.game.pod], swum: 0.0 }
  Course { route: playback.passage.route, swum: playback.swum(scene.elapsed) }
}

// Moves the whales and the water on. The water takes a moment to swing round when the tide turns.
pub fn Painter.advance(edit self, scene: Scene, seconds: F64) {
  @stir(current_in(scene), seconds)
  @pod.advance(scene.game.chart, course_in(scene), seconds)
}

fn Painter.stir(edit self, current: Point, seconds: F64) {
  @time += seconds
  @current = @current.toward(current, 1.0 - (-3.0 * seconds).exp())
  @drift += @current * seconds
}

fn Painter.paint_bay(edit self, chart: Chart) {
  @sheet.update(@mesh, chart, chart.ice)
  @show(@water)
  paint_current(@pen, @drift, @current, @time)
  paint_whales(@pen, @pod)
  @show(@sheet.pen)
  paint_shadows(@pen, @pod, @sheet.area)
}

pub fn Painter.paint(edit self, scene: Scene) {
  @paint_bay(scene.game.chart)
  if scene.playback is some(playback) { @paint_drift(playback, scene.elapsed) }
  if scene.game.tide() is some(tide) { paint_forecast(@pen, @mesh, scene.forecast, tide, @time) }
  @show(@land)
  paint_game_cracks(@pen, @mesh, scene.game)
  paint_hint(@pen, @mesh, scene.hint, @time)
  if scene.forecast.is_advance { paint_route(@pen, scene.forecast.route, @time) }
  paint_snags(@pen, scene.forecast.snags)
  @paint_breathing(scene)
  if scene.tip is some(tip) { paint_tip(@pen, @mesh.at(tip)) }
}

fn Painter.paint_drift(edit self, playback: Playback, elapsed: F64) {
  (chart, cells) = (playback.before.chart, playback.passage.slabs)
  @slabs.update(@mesh, chart, cells)
  slide = playback.slide(elapsed)
  apart(@pen, () => {
    @pen.translate(slide.x, slide.y)
    @show(@slabs.pen)
    inner = chart.cracks.filter(seam => cells.has(seam.first) and cells.has(seam.second))
    paint_hairlines(@pen, @mesh, inner)
  })
}

fn Painter.paint_breathing(self, scene: Scene) {
  for blow in @pod.blows { paint_blow(@pen, blow) }
  if course_in(scene).swum > 0.0 and @pod.whales.first_where(whale => whale.is_calf) is some(calf) {
    paint_breath(@pen, calf.place, scene.game.level.breath, empty_bubbles(scene, calf))
  }
}

fn empty_bubbles(scene: Scene, calf: Whale) -> Int {
  course = course_in(scene)
  reached = distance_reached(course.route, calf.place, course.swum - calf.lag)
  dive_along(course.route, scene.game.chart.ice, reached)
}

// No cell changes the picture further away than this, even by its glow or its hills.
const reach = 3

// The editor changes the chart at each step of a stroke, so only what's near is painted again.
fn Painter.change_chart(edit self, chart: Chart) {
  // The rest has to be there already, and before the first frame the ice isn't.
  @sheet.update(@mesh, @chart, @chart.ice)
  changed = all_cells().filter(cell => ground_in(chart, cell) != ground_in(@chart, cell))
  keeps_names = chart.sea == @chart.sea and chart.shoals == @chart.shoals
  @chart = chart
  if changed.is_empty() { return }
  @mesh = Mesh(chart)
  repaint_near(@land, changed, reach, () => paint_land(@land, @mesh, chart.land))
  repaint_near(@sheet.pen, changed, reach, () => paint_ice(@sheet.pen, @mesh, chart, chart.ice))
  @sheet.cells = chart.ice
  @sheet.area = @mesh.area(chart.ice)

  // The names of the sea and the shoals can move anywhere.
  water_reach = if keeps_names { reach } else { columns }
  repaint_near(@water, changed, water_reach, () => paint_water(@water, @mesh, chart))
}

// Moves on by some seconds, and paints the draft as its game would begin.
pub fn Painter.paint_draft(edit self, draft: Draft, seconds: F64) {
  (chart, forecast) = (draft.chart, draft.forecast)
  if chart != @chart { @change_chart(chart) }
  @stir(flow(draft.tide) * slack_current, seconds)
  @pod.advance(chart, Course { route: [draft.pod], swum: 0.0 }, seconds)
  @paint_bay(chart)
  paint_forecast(@pen, @mesh, forecast, draft.tide, @time)
  @show(@land)
  paint_hairlines(@pen, @mesh, chart.cracks)
  if forecast.is_advance { paint_route(@pen, forecast.route, @time) }
  paint_snags(@pen, forecast.snags)

  // The whales roam their pool, and land would hide them, so their own cell may need a mark.
  if draft.shows_start or not chart.is_open(draft.pod) or chart.sea.has(draft.pod) {
    paint_frame(@pen, @mesh, draft.pod, "#ffd27a")
  }

  if draft.cell is some(cell) { paint_frame(@pen, @mesh, cell, "#ffffff") }
  if draft.tip is some(tip) { paint_tip(@pen, @mesh.at(tip)) }
}

// A small picture of a chart.
pub fn paint_thumbnail(canvas: HTMLCanvasElement, chart: Chart) {
  (pen, mesh) = (fitted_pen(canvas, 320), Mesh(chart))
  paint_water(pen, mesh, chart)
  paint_ice(pen, mesh, chart, chart.ice)
  paint_land(pen, mesh, chart.land)
  paint_hairlines(pen, mesh, chart.cracks.filter(seam => chart.is_in_ice(seam)))
}
