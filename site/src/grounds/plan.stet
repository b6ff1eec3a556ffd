// Lays the cemetery out as a drawing: a lawn for each section, two abreast, with paths between.
import ../rules/survey { Plot }

const plot_width = 92
const plot_height = 96
const margin = 44
pub const path_width = 36
const lawn_padding = 14
const sign_height = 36

// `plot` is a position in the survey, and x is the middle of the stone.
pub data Spot { key plot: Size, x: Int, y: Int }
pub data Lawn { key name: Text, x: Int, y: Int, width: Int, height: Int, spots: List<Spot> }
pub data Tree { x: Int, y: Int, radius: Int }
pub data Plan { width: Int, height: Int, lawns: List<Lawn>, trees: List<Tree> }

pub fn lay_out(plots: [Plot]) -> Plan {
  var sections = Map<Text, List<Size>>()
  for at, plot in plots { sections.get_or_insert(plot.grave.section, []).push(at) }

  // A lone section takes the width of two.
  abreast = sections.size.clamp(1, 2)
  columns = columns_for(sections.map((_, members) => members.size).max() else 0) * 2 / abreast
  lawn_width = columns * plot_width + 2 * lawn_padding
  var lawns = List<Lawn>(), y = margin
  for pair in sections.into_list().chunks(2) {
    rows = pair.map(((_, members)) => members.size.ceil_div(columns)).max() else 0
    height = sign_height + rows * plot_height + lawn_padding
    for side, (name, members) in pair {
      x = margin + side * (lawn_width + path_width)
      spots = List.filled_by(members.size, at => Spot {
        plot: members[at],
        x: x + lawn_padding + at % columns * plot_width + plot_width / 2,
        y: y + sign_height + at / columns * plot_height,
      })

      lawns.push(Lawn { name, x, y, width: lawn_width, height, spots })
    }

    y += height + path_width
  }

  width = 2 * margin + abreast * (lawn_width + path_width) - path_width
  height = y - path_width + margin
  Plan { width, height, lawns, trees: boundary_trees(width, height) }
}

// Keeps the largest lawn about twice as wide as it's deep.
fn columns_for(graves: Int) -> Int {
  var columns = 4
  while columns * columns < 2 * graves { columns += 1 }
  columns
}

// The trees are spaced a little unevenly, and leave a gate at each end of the main path.
fn boundary_trees(width: Int, height: Int) -> List<Tree> {
  var places = List<(Int, Int)>()
  for x in 0..width + 20 by 38 {
    if (x - width / 2).abs() > 44 { places.extend([(x, 0), (width - x, height)]) }
  }

  for y in 30..height by 38 { places.extend([(0, y), (width, height - y)]) }

  List.filled_by(places.size, at => {
    (x, y) = places[at]
    Tree { x: x + at * 7 % 11 - 5, y: y + at * 5 % 9 - 4, radius: 19 + at * at % 11 }
  })
}
