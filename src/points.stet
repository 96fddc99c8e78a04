// Where one end of an arrow is, among the marks and in time.

pub type Direction = earlier | later

// One end of an arrow, which comes once this many marks have passed.
pub data Point { passed: Size, time: Duration }

// Marks have the odd slots in the output, and arrows share the even ones between them.
pub fn mark_slot(position: Size) -> Int { position * 2 + 1 }
pub fn Point.slot(self) -> Int { @passed * 2 }

// The order in which points are written.
pub fn Point.key(self) -> (Int, Duration) { (@slot(), @time) }

// Just before or just after the mark at a position.
pub data Anchor { position: Size, is_after: Bool }

pub fn before(position: Size) -> Anchor { Anchor { position, is_after: false } }
pub fn after(position: Size) -> Anchor { Anchor { position, is_after: true } }
pub fn Anchor.marks_passed(self) -> Int { @position + Int(@is_after) }
