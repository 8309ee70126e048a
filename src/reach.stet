// A search of a graph that remembers where each node was first reached from.
import graph { Graph }
import ./words { Span, is_marked }

pub type Reach { pub readonly is_reached: List<Bool>, pub readonly labels: List<u32> }
  where labels.size == is_reached.size

// Whether no edge leads from a node that's marked to one that isn't.
pub spec fn is_closed(marks: [Bool], graph: Graph) -> Bool {
  marks.size == graph.node_count and every from in 0..marks.size {
    every to in 0..marks.size {
      if marks[from] and graph.has_edge(from, u32.wrap(to)) { marks[to] }
    }
  }
}

// The same, of just the edges between nodes that aren't `taken`.
pub spec fn is_closed_apart_from(marks: [Bool], graph: Graph, taken: [Bool]) -> Bool {
  every from in 0..graph.node_count {
    every to in 0..graph.node_count {
      if is_marked(marks, from)
          and not is_marked(taken, from)
          and not is_marked(taken, to)
          and graph.has_edge(from, u32.wrap(to)) {
        is_marked(marks, to)
      }
    }
  }
}

// The same, of a list of edges.
pub spec fn follows(marks: [Bool], edges: [(Int, Int)]) -> Bool {
  every edge in edges {
    if is_marked(marks, edge.0) { is_marked(marks, edge.1) }
  }
}

pub fn Reach.new(graph: Graph) -> Reach {
  claim is_closed(result.is_reached, graph) and not result.is_reached.has(true)

  Reach {
    is_reached: List.filled(graph.node_count, false),
    labels: List.filled(graph.node_count, u32(0)),
  }
}

// Returns a search that keeps to the nodes before `limit`. The others count as reached already.
pub fn Reach.before(graph: Graph, limit: Size) -> Reach {
  claim result.is_reached.size == graph.node_count
  claim every node, is_reached in result.is_reached { is_reached == (node >= limit) }

  Reach {
    is_reached: List.filled_by(graph.node_count, node => node >= limit),
    labels: List.filled(graph.node_count, u32(0)),
  }
}

// Whether all that was reached before keeps its label, and all that's new has this one.
pub spec fn Reach.adds_only(self, label: Int, before: Reach) -> Bool {
  @is_reached.size == before.is_reached.size and every node, was_reached in before.is_reached {
    if was_reached {
      @is_reached[node] and @labels[node] == before.labels[node]
    } else {
      not @is_reached[node] or @labels[node] == label
    }
  }
}

// Gives `label` to `starts` and to all that they lead to, apart from the nodes that have a label.
pub fn Reach.spread(edit self, graph: Graph, starts: [Int], label: Size) {
  claim if is_closed(old @is_reached, graph) { is_closed(@is_reached, graph) }
  claim every node in starts { @is_reached[node] }
  claim @adds_only(label, old self)

  // Nothing else is reached: any marks that have the starts, and aren't left by an edge between
  // nodes that were free, have all that's new.
  claim every marks: [Bool] {
    if (every node in starts { is_marked(marks, node) })
        and is_closed_apart_from(marks, graph, old @is_reached) {
      every node, was_reached in old @is_reached {
        was_reached or not @is_reached[node] or is_marked(marks, node)
      }
    }
  }

  // allow(slow-guard): checking `starts` takes less time than the search from them.
  found = graph.mark_reached(edit @is_reached, starts, (_, _) => true)
  for at, node in found {
    invariant every marks: [Bool] {
      if (every start in starts { is_marked(marks, start) })
          and is_closed_apart_from(marks, graph, old @is_reached) {
        every done in 0..at { is_marked(marks, found[done]) }
      }
    }

    @labels[node] = u32(label)
  }
}

// Returns the labels of those of `nodes` that were reached and pass `counts`, each once.
pub fn Reach.labels_in(self, nodes: Span, counts: fn(Size) -> Bool) -> List<Size> {
  claim every node in nodes.start..nodes.end {
    if is_marked(@is_reached, node) and counts(node) { result.has(@labels[node]) }
  }

  claim every label in result {
    any node in nodes.start..nodes.end { is_marked(@is_reached, node) and @labels[node] == label }
  }

  var labels = Set<Size>()
  for node in nodes.start..nodes.end {
    if @is_reached[node] and counts(node) { labels.add(@labels[node]) }
  }

  labels.keys()
}

// Like `spread`, from a run of nodes.
pub fn Reach.spread_from(edit self, graph: Graph, starts: Span, label: Size) {
  claim if is_closed(old @is_reached, graph) { is_closed(@is_reached, graph) }
  claim starts.is_all_marked(@is_reached) and @adds_only(label, old self)
  claim every marks: [Bool] {
    if starts.is_all_marked(marks) and is_closed_apart_from(marks, graph, old @is_reached) {
      every node, was_reached in old @is_reached {
        was_reached or not @is_reached[node] or is_marked(marks, node)
      }
    }
  }

  nodes = List.filled_by(starts.size(), at => starts.start + at)
  prove every node in starts.start..starts.end { nodes[node - starts.start] == node }
  @spread(graph, nodes, label)
}

pub fn Reach.label_of(self, node: Size) -> Size? {
  if @is_reached[node] { Size(@labels[node]) } else { none }
}
