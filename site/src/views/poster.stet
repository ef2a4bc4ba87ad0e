// Draws a frame of the show in SVG.
import ../picture/chalk { Chalk, Mark, grain, grain_size }
import ../picture/figure { Drawing, Figure }
import ../picture/frame { Frame }
import ../picture/scenery
import ../rules/point { slate_height, slate_width }

pub view Poster(land: List<Mark>, frame: Frame) {
  <defs>
    <pattern id="grain" width={grain_size} height={grain_size} patternUnits="userSpaceOnUse">
      <Marks marks={[grain()]}/>
    </pattern>
  </defs>
  <rect width={slate_width} height={slate_height} fill={Chalk.slate.color}/>
  <Marks marks={scenery.sky()}/>
  <g transform={frame.camera.pose().transform()}><Marks marks={land}/></g>
  <g class="world" transform={frame.camera.pose().transform()}>
    <Figures figures={frame.figures} page={frame.page}/>
  </g>
  <Figures figures={frame.titles} page={frame.page}/>
  <rect width={slate_width} height={slate_height} fill="url(#grain)"/>
}

view Figures(figures: List<Figure>, page: Int) {
  for figure in figures {
    <g
      transform={figure.pose.transform()}
      opacity={figure.pose.opacity}
      data-letter={letter_of(figure.drawing)}
    >
      <FlipBook drawing={figure.drawing} page={page}/>
    </g>
  }
}

fn letter_of(drawing: Drawing) -> Text? {
  if drawing is :letter(glyph, _) { "{glyph.symbol}" } else { none }
}

pub view FlipBook(drawing: Drawing, page: Int) {
  <Marks marks={drawing.marks(page)}/>
}

pub view Marks(marks: List<Mark>) {
  for i, mark in marks key i {
    <path
      d={mark.path}
      stroke={mark.chalk.color}
      stroke-width={mark.width}
      stroke-opacity={mark.opacity}
      fill={mark.fill_color()}
      fill-opacity={mark.opacity}
    />
  }
}
