// The borders that several maps draw, as lines.
import colors { Color }
import ../rules/agreement { Territory }
import ../rules/chart { Chip }
import ./layout { Layout }
import ./outline { outline }
import ./paint { ink }
import ./picture { Line }

// A border is dotted where the chip beyond it wasn't shown.
pub data Border { solid: Line, dotted: Line }

// The border of what a map is about.
pub fn ink_border(layout: Layout, chips: Set<Chip>, unseen: Set<Chip>) -> Border {
  paths = outline(layout, chips, unseen, 0)
  Border {
    solid: Line { path: paths.sure, color: ink, width: 3 },
    dotted: Line { path: paths.unsure, color: ink, width: 3, is_dotted: true },
  }
}

pub fn Border.lines(self) -> List<Line> { @solid.with_edge(3) + [@dotted] }

// It goes round the word's core. If there's none, it goes round all of the word, and is dotted.
pub fn word_border(
  layout: Layout,
  territory: Territory,
  color: Color,
  inset: Int = 2,
  width: Int = 3,
) -> List<Line> {
  path = outline(layout, territory.heart(), Set(), inset).sure
  Line { path, color, width, is_dotted: territory.chips(:core).is_empty() }.with_edge(3)
}
