// A lake's gates, and how far one run has got through them.
import ./vector { Vector }

// Each buoy is this far from its gate's middle.
const half_width = 3.0

// Two buoys, on a line that's parallel to the shores.
pub data Gate { middle: Vector }

pub fn Gate.left(self) -> Vector { Vector { ..@middle, x: @middle.x - half_width } }
pub fn Gate.right(self) -> Vector { Vector { ..@middle, x: @middle.x + half_width } }

pub type Passage = missed | passed | carved

// What became of a gate, and when and where the stone reached its line.
pub data Decision { passage: Passage, millis: Int, place: Vector }

// `is_from_face` says whether the hop that brought the stone here began on a wave's face.
pub spec fn Decision.is_fair(self, gate: Gate, is_from_face: Bool) -> Bool {
  is_between = gate.middle.x - 3.0 <= @place.x <= gate.middle.x + 3.0
  match @passage {
    :missed => not is_between
    :passed => is_between and not is_from_face
    :carved => is_between and is_from_face
  }
}

// There's a decision for each of the first gates, and the rest haven't been reached.
pub type Course { pub readonly gates: List<Gate>, pub readonly decisions: List<Decision> }
  claim @decisions.size <= @gates.size and is_nearest_first(@gates)

pub fn is_nearest_first(gates: [Gate]) -> Bool {
  claim result == every later in 0..gates.size {
    every earlier in 0..later { gates[earlier].middle.y < gates[later].middle.y }
  }

  for index, gate in gates {
    if not gates[..index].all(earlier => earlier.middle.y < gate.middle.y) { return false }
  }

  true
}

pub fn Course.new(gates: [Gate]) -> Course {
  require is_nearest_first(gates)
  claim identical(result.gates, gates) and result.decisions.is_empty()

  Course { gates, decisions: [] }
}

pub fn Course.next_gate(self) -> Gate? { @gates.get(@decisions.size) }

// This is `before`, once a stone has been at `place` at that moment. No gate is decided again. Each
// of the others is decided just if the stone is on or beyond its line, and by that very place.
pub spec fn Course.follows(
  self,
  before: Course,
  place: Vector,
  millis: Int,
  is_from_face: Bool,
) -> Bool {
  identical(@gates, before.gates)
    and @decisions.size >= before.decisions.size
    and (every i, decision in before.decisions { identical(@decisions[i], decision) })
    and (every i in before.decisions.size..@gates.size {
      (i < @decisions.size) == (place.y >= @gates[i].middle.y)
    })
    and every i in before.decisions.size..@decisions.size {
      @decisions[i].millis == millis
        and identical(@decisions[i].place, place)
        and @decisions[i].is_fair(@gates[i], is_from_face)
    }
}

pub fn Course.reach(edit self, place: Vector, millis: Int, is_from_face: Bool) {
  claim @follows(old self, place, millis, is_from_face)

  while @next_gate() is some(gate) and place.y >= gate.middle.y {
    is_between = gate.left().x <= place.x <= gate.right().x
    passage: Passage = if not is_between {
      :missed
    } else if is_from_face {
      :carved
    } else {
      :passed
    }

    @decisions.push(Decision { passage, millis, place })
  }
}

// A carved gate counts as passed too.
pub fn Course.passed(self) -> Int { @decisions.count(decision => decision.passage != :missed) }

// How many gates in a row have been passed, once the first `count` are decided.
spec fn row(decisions: [Decision], count: Int) -> Int {
  require 0 <= count <= decisions.size

  if count == 0 or decisions[count - 1].passage == :missed {
    0
  } else {
    row(decisions, count - 1) + 1
  }
}

// What the first `count` gates earn. The nth in a row earns 10 × n, doubled if it's carved.
pub spec fn earned(decisions: [Decision], count: Int) -> Int {
  require 0 <= count <= decisions.size

  if count == 0 { return 0 }
  earned(decisions, count - 1) + match decisions[count - 1].passage {
    :missed => 0
    :passed => 10 * row(decisions, count)
    :carved => 20 * row(decisions, count)
  }
}

// The points for each gate that's been decided.
pub fn Course.earnings(self) -> List<Int> {
  claim result.size == @decisions.size and result.sum() == earned(@decisions, @decisions.size)

  var earnings = List<Int>(), in_a_row = 0
  for index, decision in @decisions {
    invariant in_a_row == row(@decisions, index) and earnings.sum() == earned(@decisions, index)

    in_a_row = if decision.passage == :missed { 0 } else { in_a_row + 1 }
    earnings.push(if decision.passage == :carved { 20 * in_a_row } else { 10 * in_a_row })
  }

  earnings
}
