// Where each of a stream's live readers and marks is.
//
// Nothing here depends on the source or the items, so it's proved once, and not again for each
// user's types.

import idmap { Id, IdMap }
import ./holds { Kind }
import ./subset { Subset }

// What a stream keeps for a live handle.
pub data Entry { position: Int, serial: Int, kind: Kind, is_mark: Bool }

// Where the handle has its hold, in a buffer whose first item is at `start`. A reader that's behind
// keeps its position but holds that first item, so that a drop needn't visit any entry.
pub fn Entry.hold_position(self, start: Int) -> Int { max(@position, start) }

pub type HandleTable {
  pub readonly entries: IdMap<Entry>,
  // Which of `entries.values` are ordinary, so that they can be listed without visiting the rest.
  ordinary_entries: Subset,
  // The serial number of the next entry that's added.
  pub readonly next_serial: Int,
}
  claim every entry in @entries.values { entry.serial < @next_serial }

pub fn HandleTable.new() -> HandleTable {
  HandleTable { entries: IdMap.new(), ordinary_entries: Subset.new(), next_serial: 0 }
}

pub inline fn HandleTable.add(edit self, position: Int, kind: Kind, is_mark: Bool) -> Id<Entry> {
  @ordinary_entries.push(is_member: kind is :ordinary)
  serial = @next_serial
  @next_serial += 1
  @entries.add(Entry { position, serial, kind, is_mark })
}

pub fn HandleTable.move(edit self, id: Id<Entry>, position: Int) {
  spec before = old self

  proved require before.entries.has(id)
  spec from = before.entries.at(id)
  spec to = Entry { ..from, position }

  claim @entries.get(id) == to and @entries.size() == before.entries.size()
  claim every other: Id<Entry> {
    other == id or @entries.get(other) == before.entries.get(other)
  }

  claim every entry in @entries.values { entry == to or before.entries.values.has(entry) }
  claim every at: Int {
    @ordinary_count(at)
      == before.ordinary_count(at) - Int(is_ordinary_at(from, at)) + Int(is_ordinary_at(to, at))
  }

  claim every start: Int, at: Int {
    @lossy_count(start, at)
      == before.lossy_count(start, at)
        - Int(is_lossy_at(from, start, at))
        + Int(is_lossy_at(to, start, at))
  }

  @entries.at(id).position = position
}

pub fn HandleTable.remove(edit self, id: Id<Entry>) {
  spec before = old self

  proved require before.entries.has(id)
  spec removed = before.entries.at(id)

  claim not @entries.has(id)
  claim @entries.size() == before.entries.size() - 1
  claim every other: Id<Entry> {
    other == id or @entries.get(other) == before.entries.get(other)
  }

  claim every at: Int {
    @ordinary_count(at) == before.ordinary_count(at) - Int(is_ordinary_at(removed, at))
  }

  claim every start: Int, at: Int {
    @lossy_count(start, at) == before.lossy_count(start, at) - Int(is_lossy_at(removed, start, at))
  }

  // An IdMap moves its last value into the gap, so `swap_remove` keeps the subset in step. The
  // gap's index has to be found first, while the id still has one.
  index = @entries.position_of(id)
  @ordinary_entries.swap_remove(index)
  _ = @entries.remove(id) else panic("the caller has checked the handle")
  prove @entries.values == swap_removed(before.entries.values, index)
    and removed == before.entries.values[index]
}

// Returns the ordinary entries that are at the earliest position of any, in the order that they
// were added.
pub fn HandleTable.earliest_ordinary_ids(self) -> List<Id<Entry>> {
  var ids = @ordinary_entries.indexes().map(index => @entries.id_at(index))
  earliest = ids.map(id => @entries.at(id).position).min()
  ids.retain(id => @entries.at(id).position == earliest)
  ids.sort_by(id => @entries.at(id).serial)
  ids
}

spec fn is_ordinary_at(entry: Entry, at: Int) -> Bool {
  entry.kind is :ordinary and entry.position == at
}

// Whether a lossy reader has its hold at `at`, in a buffer whose first item is at `start`. This is
// what `Entry.hold_position` is checked against, so it mustn't call that.
spec fn is_lossy_at(entry: Entry, start: Int, at: Int) -> Bool {
  entry.kind is :lossy and max(entry.position, start) == at
}

pub spec fn HandleTable.ordinary_count(self, at: Int) -> Int {
  opaque
  @entries.values.count(entry => is_ordinary_at(entry, at))
}

pub spec fn HandleTable.lossy_count(self, start: Int, at: Int) -> Int {
  opaque
  @entries.values.count(entry => is_lossy_at(entry, start, at))
}

pub spec fn HandleTable.has_behind(self, start: Int) -> Bool {
  @entries.values.any(entry => entry.kind is :lossy and entry.position < start)
}

pub spec fn HandleTable.is_ordinary_before(self, position: Int) -> Bool {
  @entries.values.any(entry => entry.kind is :ordinary and entry.position < position)
}

// What's left of an IdMap's values after a removal, which moves the last one into the gap.
spec fn swap_removed(values: [Entry], index: Int) -> [Entry] {
  require 0 <= index < values.size

  values.with_item_at(index, values[values.size - 1])[..values.size - 1]
}

pub proof fn ordinary_before_is_counted(handles: HandleTable, position: Int) {
  claim handles.is_ordinary_before(position)
    == any at: Int { at < position and handles.ordinary_count(at) > 0 }

  prove every entry in handles.entries.values {
    entry.kind is :lossy or handles.ordinary_count(entry.position) > 0
  }
}

// Items that nobody holds can go without any lossy reader's hold moving.
pub proof fn trim_moves_no_hold(handles: HandleTable, start: Int, new_start: Int) {
  require start <= new_start
  require every at in start..new_start { handles.lossy_count(start, at) == 0 }
  claim new_start == start or not handles.has_behind(new_start)
  claim every at: Int {
    handles.lossy_count(new_start, at) == handles.lossy_count(start, at)
  }

  prove every entry in handles.entries.values {
    entry.kind is :ordinary or max(entry.position, start) >= new_start
  } by {
    entry_is_counted(handles, start, entry)
  }
}

pub proof fn drop_moves_holds_on(handles: HandleTable, start: Int) {
  claim every at: Int {
    handles.lossy_count(start + 1, at)
      == if at <= start {
        0
      } else {
        handles.lossy_count(start, at)
          + if at == start + 1 { handles.lossy_count(start, start) } else { 0 }
      }
  }
}

pub proof fn entry_is_counted(handles: HandleTable, start: Int, entry: Entry) {
  claim if handles.entries.values.has(entry) {
    match entry.kind {
      :ordinary => handles.ordinary_count(entry.position) > 0
      :lossy => handles.lossy_count(start, max(entry.position, start)) > 0
    }
  }
}
