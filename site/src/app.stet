import browser
import ./art/brush { fitted_pen }
import ./art/ice { paint_cracks, paint_ice }
import ./art/land { paint_land }
import ./art/mesh { Mesh }
import ./art/water { paint_water }
import ./rules/levels { levels }

fn paint(canvas: HTMLCanvasElement) {
  chart = levels[10].chart
  (pen, mesh) = (fitted_pen(canvas, 960), Mesh(chart))
  paint_water(pen, mesh, chart)
  paint_ice(pen, mesh, chart, chart.ice)
  paint_land(pen, mesh, chart.land)
  paint_cracks(pen, mesh, chart.cracks.keys(), 0.04)
}

view Page() {
  <main><canvas role="img" aria-label="The chart" on.mount={paint(element)}></canvas></main>
}
