// Remembers how a search reached each of its nodes.
import ./rules { Move }

pub type Node = u32
pub const root: Node = 0

data Link { parent: Node, move: u16 }

pub type Trail { links: List<Link> }

pub fn Trail.new() -> Trail { Trail { links: [Link { parent: root, move: 0 }] } }

pub fn Trail.size(self) -> Size { @links.size }

pub fn Trail.extend(edit self, parent: Node, move: Move) -> Node {
  @links.push(Link { parent, move: u16(move) })
  u32(@links.size - 1)
}

pub fn Trail.line_to(self, node: Node) -> List<Move> {
  var line = List<Move>(), at = node
  while at != root {
    line.push(@links[at].move)
    at = @links[at].parent
  }

  line.reversed()
}
