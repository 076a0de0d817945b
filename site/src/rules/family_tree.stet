// Lays out the editions that print a part, with each to the right of the one it was copied from.
import ./catalog { Catalog, EditionId, Part }

pub data Node { key edition: EditionId, column: Int, row: Int, source_row: Int? }

// An edition's first copy is level with it, and its others are below. A source comes before its
// copies, so the list also reads as an outline.
pub fn lay_out(catalog: Catalog, part: Part) -> List<Node> {
  var nodes = List<Node>()
  for root in copies_of(catalog, part, none) {
    add_branch(edit nodes, catalog, part, Node {
      edition: root,
      column: 0,
      row: rows(nodes),
      source_row: none,
    })
  }

  nodes
}

fn add_branch(edit nodes: List<Node>, catalog: Catalog, part: Part, node: Node) {
  nodes.push(node)
  for index, edition in copies_of(catalog, part, node.edition) {
    row = if index == 0 { node.row } else { rows(nodes) }
    add_branch(edit nodes, catalog, part, Node {
      edition,
      column: node.column + 1,
      row,
      source_row: node.row,
    })
  }
}

fn copies_of(catalog: Catalog, part: Part, source: EditionId?) -> List<EditionId> {
  catalog.printings(part).filter(id => catalog.source_of(id, part) == source)
}

pub fn rows(nodes: [Node]) -> Int { nodes.map(node => node.row + 1).max() else 0 }

pub fn columns(nodes: [Node]) -> Int { nodes.map(node => node.column + 1).max() else 0 }
