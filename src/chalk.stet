// The colors, the grain and the unsteady hand that make a drawing look like chalk.
import markup
import random { Rng }

pub const slate: Literal = "#232e2f"
pub const white: Literal = "#f1f0e6"
pub const yellow: Literal = "#ffdf5e"
pub const orange: Literal = "#ff8a2b"

pub data Point { x: F64, y: F64 }

Point is Shown {
  fn text(self) -> Text { "{@x.to_fixed(1)} {@y.to_fixed(1)}" }
}

pub fn Point.distance_to(self, other: Point) -> F64 {
  (dx, dy) = (@x - other.x, @y - other.y)
  (dx * dx + dy * dy).sqrt()
}

// Returns a number from -reach to reach.
pub fn waver(edit rng: Rng, reach: F64) -> F64 { (rng.float() * 2.0 - 1.0) * reach }

pub fn Point.shaken(self, edit rng: Rng, reach: F64) -> Point {
  Point { x: @x + waver(edit rng, reach), y: @y + waver(edit rng, reach) }
}

// The first filter bends lines a little, and lets the slate show through them in specks.
pub const filters: Html = """
  <filter id='chalk' x='-5%' y='-10%' width='110%' height='120%'>
  <feTurbulence type='fractalNoise' baseFrequency='.05' numOctaves='2' seed='3'/>
  <feDisplacementMap in='SourceGraphic' scale='2.5' xChannelSelector='R' yChannelSelector='G' result='bent'/>
  <feTurbulence type='fractalNoise' baseFrequency='.8' numOctaves='2' seed='8'/>
  <feColorMatrix values='0 0 0 0 0 0 0 0 0 0 0 0 0 0 0 3.2 0 0 0 -.7'/>
  <feComposite in='bent' operator='in'/>
  </filter>
  <filter id='smudge' x='-60%' y='-120%' width='220%' height='340%'>
  <feGaussianBlur stdDeviation='7' result='blur'/>
  <feTurbulence type='fractalNoise' baseFrequency='.012 .3' numOctaves='2' seed='5'/>
  <feComposite in='blur' operator='in'/>
  </filter>
  """

// In a drawing, currentColor is the color of the chalk.
pub fn drawn_in(color: Literal, drawing: Html) -> Html {
  "<g filter='url(#chalk)' color='{color}' stroke='currentColor'>{drawing}</g>"
}

// The dust that's left where a sleeve has wiped something away.
pub fn smudge(edit rng: Rng, near: Point) -> Html {
  middle = near.shaken(edit rng, 40.0)
  turn = rng.between(-50, 30)
  reach = rng.between(40, 85)
  strength = (0.04 + 0.09 * rng.float()).to_fixed(2)
  """
    <path d='M-{reach} 20Q0 -35 {reach} 0Q0 45 -{reach} 50Z' transform='translate({middle}) rotate({turn})' fill='{white}' opacity='{strength}' filter='url(#smudge)'/>
    """
}
