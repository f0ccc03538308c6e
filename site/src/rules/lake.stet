// The three reservoirs. Each is the same at every throw, so a player can learn a line across it.
import ./boat { Boat }
import ./course { Gate }
import ./patch { Patch }
import ./vector { Vector }
import ./water { Water }

// Records are saved under these names.
pub table Lake | title: Str    | water: Water  | gates: List<Gate> {
  heron        | "Heron Reach" | heron_reach() | heron_gates
  ferry        | "Ferry Sound" | ferry_sound() | ferry_gates
  long         | "Long Water"  | long_water()  | long_gates
}

// Each gate, boat and patch is placed by x and then y, which are meters to the right of the throw,
// and meters out.
const heron_gates = gates_at([(0, 30), (10, 84), (22, 124), (8, 192), (-12, 222)])
const ferry_gates = gates_at([(-8, 50), (-20, 78), (-24, 110), (-2, 168), (14, 192), (8, 276)])

const long_gates =
  gates_at([(10, 52), (24, 80), (26, 114), (4, 172), (-12, 198), (-6, 280), (14, 332), (8, 382)])

fn gates_at(middles: [(Int, Int)]) -> List<Gate> {
  middles.map(((x, y)) => Gate { middle: Vector { x: F64(x), y: F64(y) } })
}

fn heron_reach() -> Water {
  Water {
    width: 250.0,
    boats: [
      passing(0.0, 46.0, heading: 90.0),
      passing(22.0, 118.0, heading: 75.0),
      passing(8.0, 186.0, heading: -100.0),
    ],
    patches: [
      swell(12.0, 82.0, radius: 16.0, heading: 200.0),
      chop(-9.0, 104.0, radius: 13.0),
      chop(-4.0, 150.0, radius: 14.0),
      chop(42.0, 165.0, radius: 12.0),
      swell(-20.0, 220.0, radius: 18.0, heading: 130.0),
    ],
  }
}

fn ferry_sound() -> Water {
  Water {
    width: 320.0,
    boats: [
      passing(-8.0, 44.0, heading: -80.0),
      passing(-24.0, 104.0, heading: -110.0),
      passing(-4.0, 162.0, heading: 65.0),
      passing(18.0, 216.0, heading: 100.0),
      passing(8.0, 270.0, heading: -75.0),
    ],
    patches: [
      chop(10.0, 84.0, radius: 14.0),
      swell(-24.0, 74.0, radius: 14.0, heading: 120.0),
      chop(8.0, 122.0, radius: 13.0),
      chop(-42.0, 146.0, radius: 15.0),
      swell(20.0, 188.0, radius: 14.0, heading: 240.0),
      chop(-16.0, 206.0, radius: 14.0),
      chop(40.0, 252.0, radius: 14.0),
      chop(-12.0, 242.0, radius: 11.0),
    ],
  }
}

fn long_water() -> Water {
  Water {
    width: 420.0,
    boats: [
      passing(10.0, 46.0, heading: 70.0),
      passing(26.0, 108.0, heading: 110.0),
      passing(8.0, 166.0, heading: -65.0),
      passing(-16.0, 220.0, heading: -105.0),
      passing(-6.0, 274.0, heading: 80.0),
      passing(14.0, 326.0, heading: 105.0),
      passing(8.0, 376.0, heading: -85.0),
    ],
    patches: [
      chop(-20.0, 62.0, radius: 11.0),
      chop(-2.0, 88.0, radius: 13.0),
      swell(28.0, 78.0, radius: 14.0, heading: 240.0),
      chop(42.0, 148.0, radius: 15.0),
      chop(-6.0, 132.0, radius: 12.0),
      swell(-14.0, 194.0, radius: 13.0, heading: 130.0),
      chop(18.0, 212.0, radius: 14.0),
      chop(-36.0, 258.0, radius: 14.0),
      chop(12.0, 246.0, radius: 11.0),
      chop(-16.0, 312.0, radius: 13.0),
      chop(36.0, 358.0, radius: 12.0),
    ],
  }
}

// About how fast a well-steered stone gets across, in meters a second.
const usual_pace = 12.0

// A boat whose wake will be centered on this spot at about the time that the stone gets there.
fn passing(x: F64, y: F64, heading: F64 = 0.0) -> Boat {
  trial = Boat { start: Vector {}, bow: Vector.toward(heading) }
  Boat { ..trial, start: Vector { x, y } - trial.wake_middle(y / usual_pace) }
}

fn chop(x: F64, y: F64, radius: F64 = 12.0) -> Patch {
  Patch { middle: Vector { x, y }, radius, waves: :chop }
}

fn swell(x: F64, y: F64, radius: F64 = 12.0, heading: F64 = 0.0) -> Patch {
  Patch { middle: Vector { x, y }, radius, waves: :swell(Vector.toward(heading)) }
}
