// Held-up frames are found by spreading each lack as if it were damage. These lemmas show that this
// finds just the frames that can't be made.
part of shortfall

proof fn a_lack_holds_up_what_shows_it(needs: Needs, lacks: [FrameSet], node: Size, frame: Int) {
  require node < lacks.size == needs.asked.size and needs.asked[node].holds(frame)
  require every at in 0..lacks.size {
    every own: Int { lacks[at].holds(own) == is_lacking(needs, at, own) }
  }

  decreases node
  claim is_tainted(needs.graph, lacks, node, frame) == not needs.graph.can_make(node, frame)

  graph = needs.graph
  damage.taint_is_own_or_fed(graph, lacks, node, frame)
  prove every from in 0..node {
    every taken: Int {
      if graph.feeds(from, taken, node, frame) {
        is_tainted(graph, lacks, from, taken) == not graph.can_make(from, taken)
      }
    }
  } by {
    a_lack_holds_up_what_shows_it(needs, lacks, from, taken)
  }
}

proof fn with_no_lack_an_asked_frame_can_be_made(needs: Needs, node: Size, frame: Int) {
  require lacks_nothing(needs) and node < needs.asked.size and needs.asked[node].holds(frame)
  decreases node
  claim needs.graph.can_make(node, frame)

  prove every from in 0..node {
    every taken: Int {
      if needs.graph.feeds(from, taken, node, frame) { needs.graph.can_make(from, taken) }
    }
  } by {
    with_no_lack_an_asked_frame_can_be_made(needs, from, taken)
  }
}

proof fn an_unmade_frame_holds_up_a_wanted_one(needs: Needs, node: Size, taken: Int) {
  require node < needs.asked.size
    and needs.asked[node].holds(taken)
    and not needs.graph.can_make(node, taken)
  decreases needs.asked.size - node
  claim any frame: Int {
    needs.wanted.holds(frame) and not needs.graph.can_make(needs.graph.output(), frame)
  }

  prove every next in node + 1..needs.asked.size {
    every made: Int {
      if needs.asked[next].holds(made) and needs.graph.feeds(node, taken, next, made) {
        any frame: Int {
          needs.wanted.holds(frame) and not needs.graph.can_make(needs.graph.output(), frame)
        }
      }
    }
  } by {
    an_unmade_frame_holds_up_a_wanted_one(needs, next, made)
  }
}
