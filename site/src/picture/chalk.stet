// Everything on the poster is made of marks, which the page and each kind of saved file all draw.
import ../rules/point { Point }

pub table Chalk | color: Literal {
  slate         | "#1d2b2e"
  earth         | "#21382f"
  asphalt       | "#2b383b"
  dust          | "#a9b8b6"
  white         | "#f6f2e6"
  steel         | "#cfe3ea"
  yellow        | "#ffd95a"
  pink          | "#ff8fb3"
  blue          | "#74d0f7"
  orange        | "#ffa552"
  green         | "#9be283"
  lilac         | "#c8a8ff"
  red           | "#f9655b"
  cocoa         | "#b57b52"
  ginger        | "#d9a273"
}

const brights: [Chalk; 6] = [:yellow, :pink, :blue, :orange, :green, :lilac]

pub fn bright(index: Int) -> Chalk { brights[index.floor_mod(brights.size)] }

// `path` is SVG path data.
pub data Mark { path: Text, chalk: Chalk, width: F64, fill: Chalk? = none, opacity: F64 = 1.0 }

pub fn Mark.fill_color(self) -> Literal {
  if @fill is some(chalk) { chalk.color } else { "none" }
}

pub fn stroke(path: Str, chalk: Chalk, width: F64 = 3.0, opacity: F64 = 1.0) -> Mark {
  Mark { path, chalk, width, opacity }
}

pub fn solid(path: Str, chalk: Chalk, opacity: F64 = 1.0) -> Mark {
  Mark { path, chalk, width: 1.5, fill: chalk, opacity }
}

// An outline that hides what's behind it.
pub fn outline(path: Str, chalk: Chalk, width: F64 = 2.5) -> Mark {
  Mark { path, chalk, width, fill: :slate }
}

pub fn at(x: F64, y: F64) -> Point { Point { x, y } }

pub fn through(points: [Point]) -> Text { "M " + points.map(pair).join(" L ") + " " }

pub fn polygon(points: [Point]) -> Text { through(points) + "Z " }

pub fn oval(center: Point, rx: F64, ry: F64) -> Text {
  "M {pair(center - at(rx, 0.0))} a {rx} {ry} 0 1 0 {2.0 * rx} 0 a {rx} {ry} 0 1 0 {-2.0 * rx} 0 "
}

pub fn circle(center: Point, radius: F64) -> Text { oval(center, radius, radius) }

// A path that begins at `start`, and goes on by relative commands.
pub fn from(start: Point, commands: Str) -> Text { "M {pair(start)} {commands} " }

pub fn pair(point: Point) -> Text { "{point.x.round_to(1)} {point.y.round_to(1)}" }

// A number from 0 to 1 that looks random, and is always the same for the same arguments.
pub fn scatter(index: Int, salt: Int) -> F64 {
  ((F64(index) * 12.9898 + F64(salt) * 78.233).sin() * 43758.5453).floor_mod(1.0)
}

pub const grain_size = 160.0

// A tile of the slate's pits. Laid over the drawing, they make its lines look like chalk.
pub fn grain() -> Mark {
  pits = List.filled_by(900, i => {
    from(at(scatter(i, 1), scatter(i, 2)) * grain_size, "l {pair(at(1.6, -2.4) * scatter(i, 3))}")
  })

  stroke(pits.join(""), :slate, width: 1.2, opacity: 0.55)
}
