// The changes that have yet to be replayed, in the order that they take effect.
import sorted { SortedMap }
import time { Date }
import ./state { ChangeId, EntryKey }

pub type Position = (Date, ChangeId)

pub type Pending { positions: SortedMap<Position, ()> }
  claim @positions.is_valid()

pub spec fn Pending.has(self, position: Position) -> Bool {
  opaque
  @positions.has(position)
}

// Whether it has the change that made this entry, or there's no entry.
pub spec fn Pending.covers(self, entry: EntryKey?) -> Bool {
  if entry is some(key) { @has((key.1, key.2)) } else { true }
}

pub fn Pending.new() -> Pending { Pending { positions: SortedMap.new() } }

pub fn Pending.add(edit self, position: Position) {
  claim every each: Position { @has(each) == ((old self).has(each) or each == position) }

  _ = @positions.put(position, ())
}

pub fn Pending.add_change_of(edit self, entry: EntryKey?) {
  claim @covers(entry)
  claim every each: Position {
    if (old self).has(each) { @has(each) }
  }

  if entry is some((_, date, id)) { @add((date, id)) }
}

pub fn Pending.pop_first(edit self) -> Position? {
  claim every each: Position { (old self).has(each) == (@has(each) or result == some(each)) }
  claim if result is none {
    every each: Position { not @has(each) }
  }

  @positions.pop_first()?.key
}
