// How far one version of a file has been tried. Any fault that it covers may have been planted, so
// an editor's old copy of the file could bring that fault back.
import ./faults { Fault }

// A file's faults are planted in order, so one offset parts the tried ones from the rest.
pub data Tried { end: Size = 0 }

pub fn Tried.is_nothing(self) -> Bool { @end == 0 }
pub fn Tried.covers(self, fault: Fault) -> Bool { fault.at < @end }

// Also covers the faults before this one.
pub fn Tried.up_to(self, fault: Fault) -> Tried { Tried { end: max(@end, fault.at) } }

// Also covers this fault, and those before it.
pub fn Tried.through(self, fault: Fault) -> Tried { Tried { end: max(@end, fault.at + 1) } }

test "it only grows, and `up_to` stops short of its fault" {
  nothing = Tried {}
  first = Fault { at: 0, correct: "1", faulty: "0" }
  second = Fault { ..first, at: 1 }
  expect not nothing.covers(first) and nothing.up_to(first).is_nothing()
  expect nothing.up_to(second).covers(first) and not nothing.up_to(second).covers(second)
  expect nothing.through(first) == nothing.up_to(second)
  expect nothing.through(second).through(first).up_to(first).covers(second)
}
