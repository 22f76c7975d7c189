// Numbers the folders that a walk found as an outline, with each folder's subfolders in order of
// their slots. Unlike the walk's ids, these numbers depend only on the tree.
import parallel
import ./outline { Outline }
import ./walk { FolderId, Haul }

pub data Numbering {
  outline: Outline,
  slots: List<Size>,      // Each folder's slot in its parent.
  unreadable: List<u32>,  // These are in order.
  by_job: List<List<u32>>,
}

// `child` and `parent` are positions among all the folders, in order of their ids.
data Edge { parent: u32, child: u32, slot: Size }

pub fn Numbering.new(hauls: [Haul]) -> Numbering {
  var job_starts: List<Int> = [0]
  for job, haul in hauls { job_starts.push(job_starts[job] + haul.found.size) }

  edges = sorted_edges(hauls, job_starts)
  numbers = outline_numbers(edges)
  var parents = List.filled(numbers.size, u32(0)), slots = List<Size>.filled(numbers.size, 0)
  for edge in edges {
    parents[numbers[edge.child]] = numbers[edge.parent]
    slots[numbers[edge.child]] = edge.slot
  }

  by_job = List.filled_by(hauls.size, job => copy numbers[job_starts[job]..job_starts[job + 1]])
  var unreadable = List<u32>()
  for job, haul in hauls {
    for index, found in haul.found {
      if found.is_unreadable { unreadable.push(by_job[job][index]) }
    }
  }

  outline = Outline.of(parents) else panic("the folders were numbered as an outline")
  Numbering { outline, slots, unreadable: unreadable.sorted(), by_job }
}

pub fn Numbering.number_of(self, id: FolderId) -> u32 { @by_job[id.job][id.index] }

// Returns an edge for each folder but the root, sorted by parent and then by slot. A parent's id is
// below its children's, so the edge to a folder comes before any edge from it.
fn sorted_edges(hauls: [Haul], job_starts: [Int]) -> List<Edge> {
  var edges = List<Edge>()
  edges.reserve(job_starts[hauls.size])
  for haul in hauls[1..] {
    for found in haul.found {
      parent = u32(job_starts[found.parent.job] + found.parent.index)
      edges.push(Edge { parent, child: u32(edges.size + 1), slot: found.slot })
    }
  }

  parallel.sort_by(edit edges, edge => (edge.parent, edge.slot))
  edges
}

fn outline_numbers(edges: [Edge]) -> List<u32> {
  // How many numbers each folder needs, for itself and all that are inside it.
  var widths = List.filled(edges.size + 1, u32(1))
  for edge in reverse edges { widths[edge.parent] += widths[edge.child] }

  var numbers = List.filled(edges.size + 1, u32(0)), parent: u32 = 0, next_number: u32 = 1
  for edge in edges {
    if edge.parent != parent {
      (parent, next_number) = (edge.parent, numbers[edge.parent] + 1)
    }

    numbers[edge.child] = next_number
    next_number += widths[edge.child]
  }

  numbers
}
