// What the tunnel's data system logs at one moment.
import ./units { Quantity, Time }

pub data Sample {
  time: Time,
  speed: F64,
  force: F64,
  // It's only read if drag is watched, and nothing depends on it otherwise.
  drag: F64 = 0.0,
  is_moving: Bool,
  position: Text,
}

pub fn Sample.value_of(self, quantity: Quantity) -> F64 {
  claim identical(result, if quantity == :drag { @drag } else { @force })

  match quantity {
    :force => @force
    :drag => @drag
  }
}

// These are the two halves of a sample. A line has to give its numbers, but may leave out the
// state.
pub data Numbers { time: Time, speed: F64, force: F64, drag: F64 }
pub data ModelState { is_moving: Bool, position: Text }

pub fn Sample.of(numbers: Numbers, state: ModelState) -> Sample {
  Sample {
    time: numbers.time,
    speed: numbers.speed,
    force: numbers.force,
    drag: numbers.drag,
    is_moving: state.is_moving,
    position: state.position,
  }
}
