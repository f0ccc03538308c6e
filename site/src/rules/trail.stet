// The path that a stone has flown, as the arc of each hop. The touches alone wouldn't give it,
// since a stone that rides up a wave leaves more steeply than its touch says.
import json { Json }
import ./hop { Arc }

pub type Trail { pub readonly arcs: List<Arc> }
  claim @arcs.size > 0 and @arcs[0].start == 0
  claim every i in 1..@arcs.size { @arcs[i - 1].start < @arcs[i].start }

pub Trail is Json

pub fn Trail.new(throw: Arc) -> Trail {
  require throw.start == 0
  claim identical(result.arcs, [throw])

  Trail { arcs: [throw] }
}

pub fn Trail.add(edit self, arc: Arc) {
  require arc.start > @arcs[@arcs.size - 1].start
  claim identical(@arcs, old @arcs + [arc])

  @arcs.push(arc)
}

// The hop that the stone was on, which is the last to have begun by then.
pub fn Trail.arc_at(self, millis: Int) -> Arc {
  require millis >= 0
  claim any i, arc in @arcs {
    identical(result, arc)
      and arc.start <= millis
      and every later in i + 1..@arcs.size { @arcs[later].start > millis }
  }

  @arcs[@arcs.find_last_where(arc => arc.start <= millis) else panic("the throw is at 0")]
}
