// Paints frames of a show on a canvas, in the same layers as the page's own SVG.
import browser
import ../picture/chalk { Chalk, Mark, at, grain, grain_size }
import ../picture/figure { Figure }
import ../picture/frame { Frame }
import ../picture/pose { Pose }
import ../picture/scenery
import ../rules/point { slate_height, slate_width }

pub type Painter {
  pub readonly canvas: HTMLCanvasElement,
  pen: CanvasRenderingContext2D,
  grain: HTMLCanvasElement,
}

// `scale` is how many pixels there are to one of the slate's units.
pub fn Painter.new(scale: F64) -> Painter {
  (tile, tile_pen) = new_canvas(grain_size, grain_size, scale)
  paint_marks(tile_pen, [grain()], Pose {})
  (canvas, pen) = new_canvas(slate_width, slate_height, scale)
  Painter { canvas, pen, grain: tile }
}

fn new_canvas(
  width: F64,
  height: F64,
  scale: F64,
) -> (HTMLCanvasElement, CanvasRenderingContext2D) {
  canvas = document.create_element("canvas")
  canvas.width = (width * scale).round()
  canvas.height = (height * scale).round()
  pen = canvas.get_context("2d") else panic("a new canvas has a 2D context")
  pen.scale(scale, scale)
  pen.line_cap = :round
  pen.line_join = :round
  (canvas, pen)
}

pub fn Painter.paint(self, land: [Mark], frame: Frame) {
  pen = @pen
  pen.fill_style = Chalk.slate.color
  pen.fill_rect(0, 0, slate_width, slate_height)
  paint_marks(pen, scenery.sky(), Pose {})
  paint_marks(pen, land, frame.camera.pose())
  paint_figures(pen, frame.figures, frame.page, frame.camera.pose())
  paint_figures(pen, frame.titles, frame.page, Pose {})
  for row in 0..tiles_across(slate_height) {
    for column in 0..tiles_across(slate_width) {
      pen.draw_image(
        @grain,
        F64(column) * grain_size,
        F64(row) * grain_size,
        grain_size,
        grain_size,
      )
    }
  }
}

pub fn Painter.png(self) -> Blob {
  sheet = OffscreenCanvas(@canvas.width, @canvas.height)
  pen = sheet.get_context("2d") else panic("a new canvas has a 2D context")
  pen.draw_image(@canvas, 0, 0)
  await sheet.convert_to_blob()
}

fn tiles_across(length: F64) -> Int { (length / grain_size).ceil().to_int_clamped() }

fn paint_figures(pen: CanvasRenderingContext2D, figures: [Figure], page: Int, camera: Pose) {
  enter(pen, camera)
  for figure in figures { paint_marks(pen, figure.drawing.marks(page), figure.pose) }
  pen.restore()
}

fn paint_marks(pen: CanvasRenderingContext2D, marks: [Mark], pose: Pose) {
  enter(pen, pose)
  for mark in marks {
    path = Path2D(mark.path)
    pen.global_alpha = mark.opacity * pose.opacity
    if mark.fill is some(chalk) {
      pen.fill_style = chalk.color
      pen.fill(path)
    }

    pen.stroke_style = mark.chalk.color
    pen.line_width = mark.width
    pen.stroke(path)
  }

  pen.restore()
}

fn enter(pen: CanvasRenderingContext2D, pose: Pose) {
  [a, b, c, d, e, f] = pose.matrix()
  pen.save()
  pen.transform(a, b, c, d, e, f)
}
