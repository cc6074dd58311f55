// A file doesn't say which end of a straight or a curve goes first. That depends on the pieces
// after it as well as those before, so a whole chain of them is turned at once.
import ./geometry { Pose }
import ./joints { Connector, End }
import ./layout { Layout }
import ./pieces { Way }

// The ways in which a piece can go down as it's written. They differ only in their connectors.
pub type Choices = List<Way> where it.size > 0

// A piece that isn't laid leaves a hole in its shape.
pub data Link { choices: Choices, is_laid: Bool }

// Pieces that follow one another from a laid end, or from the origin if there's no start.
pub data Chain { start: End? = none, links: List<Link> = [] }

// How many joints don't fit: first between laid pieces, and then at holes, which matter less.
type Misfits = (Int, Int)

// The fewest misfits from some link on, for each connector that may come before it.
type Outlook = [Misfits; 3]

// Other things being equal, the first piece goes down as it would against a peg.
const origin = End { pose: Pose {}, connector: :peg }

// Lays the chain with as few misfits as it can have. Those are later reported as gaps.
pub fn Chain.lay_in(self, edit layout: Layout) {
  var outlooks: List<Outlook> = List.filled(@links.size + 1, [(0, 0); 3])
  for index in reverse 0..@links.size {
    for behind in Connector.all {
      outlooks[index][Int(behind)] = @best_way(index, behind, outlooks[index + 1]).1
    }
  }

  var tip = @start else origin
  for index, link in @links {
    (way, _) = @best_way(index, tip.connector, outlooks[index + 1])
    tip = if link.is_laid { layout.lay(tip, way) } else { way.exit_from(tip) }
  }
}

// A tie goes to the way that fits the piece behind, so a misfit comes as late as it can.
fn Chain.best_way(self, index: Size, behind: Connector, ahead: Outlook) -> (Way, Misfits) {
  options = @links[index].choices.map(way => {
    here = if way.entry_connector == behind.mate { (0, 0) } else { @misfit_before(index) }
    later = ahead[Int(way.exit_connector)]
    (way, (here.0 + later.0, here.1 + later.1))
  })

  options.min_by(((way, misfits)) => (misfits, way.entry_connector != behind.mate))
    else panic("a link has a choice")
}

// What it counts for if this link doesn't fit what's behind it.
fn Chain.misfit_before(self, index: Size) -> Misfits {
  if index == 0 and @start is none { return (0, 0) }
  is_between_laid = @links[index].is_laid and (index == 0 or @links[index - 1].is_laid)
  if is_between_laid { (1, 0) } else { (0, 1) }
}
