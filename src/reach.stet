// A search of a graph that remembers where each node was first reached from.
import graph { Graph }

pub type Reach { pub readonly is_reached: List<Bool>, labels: List<u32> }
  where labels.size == is_reached.size

pub fn Reach.new(graph: Graph) -> Reach {
  Reach {
    is_reached: List.filled(graph.node_count, false),
    labels: List.filled(graph.node_count, u32(0)),
  }
}

// Gives `label` to `starts` and to all that they lead to, apart from the nodes that have a label.
pub fn Reach.spread(edit self, graph: Graph, starts: [Int], label: Size) {
  for node in graph.mark_reached(edit @is_reached, starts, (_, _) => true) {
    @labels[node] = u32(label)
  }
}

pub fn Reach.label_of(self, node: Size) -> Size? {
  if @is_reached[node] { Size(@labels[node]) } else { none }
}
