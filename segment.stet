// The geometry of the stretch between two consecutive samples.
//
// Areas are doubled, so that a trapezoid's is a whole number. They're in fixed-point levels times
// microseconds.
import big { Integer }

// A straight line from one level to another. A held level is a line that ends where it starts.
pub data Segment { from: read Integer, to: read Integer, length: Duration }

pub fn Segment.doubled_area(self) -> Integer { @from.add(@to).mul_int(@length.micros()) }
