// Holding a segment still while a device uses its physical bytes.

part of segments

// A lock on a segment, and the physical address that a device may use until it's passed to
// `unlock`. It can't be copied or dropped, even by a fault that passes up, so it releases exactly
// one lock. That may be a matching lock in a copy of its memory, or in the original.
pub unique type Transfer {
  pub readonly segment: Segment,
  pub readonly base: Size,
  pub readonly length: Size,
} must finish
  claim @length > 0 or @base == 0

// Brings a segment in, and holds it still for a transfer. Several transfers may lock one segment.
pub fn Memory.lock(edit self, segment: Segment) -> Transfer fails Fault {
  claim if fails and @descriptor(segment) is not none { fails :no_room and @is_shut_out(segment) }
  claim if succeeds { result.segment == segment and @is_held_for(result) }
  claim if succeeds { @has_used_if(old self, segment, result.length > 0) }
  claim if succeeds and result.length > 0 {
    block_of(@table, segment)
      == Block { segment, base: result.base, length: result.length, is_locked: true }
  }

  claim if succeeds {
    (old self).descriptor(segment) is some(was)
      and @descriptor(segment) is some(now)
      and now.locks == was.locks + 1
  }

  claim @adds_no_lock(old self, segment)

  descriptor = @descriptor(segment) else fail :no_such_segment
  base = @translate(segment, 0, descriptor.length)
  spec arrived = self
  @table.add_lock(segment)
  show_lock(edit @layout, @table, segment)
  prove agree(@table, @layout.blocks)
  proof a_use_or_a_lock_moves_nothing(self, arrived, old self, segment)
  Transfer { segment, base, length: descriptor.length }
}

pub fn Memory.unlock(edit self, take transfer: Transfer) {
  require @is_held_for(transfer)
  claim every segment: Segment {
    if (old self).descriptor(segment) is some(was) {
      @descriptor(segment) is some(now)
        and now.is_in_place_of(was)
        and now.locks == was.locks - Int(segment == transfer.segment)
    }
  }

  Transfer { segment, .. } = take transfer
  @table.remove_lock(segment)
  show_lock(edit @layout, @table, segment)
}

// Returns a transfer's bytes, to read or change in place. As a device would, it finds them by their
// physical address. What's proved of it is in `buffer_is_the_locked_segment`.
pub fn Memory.buffer(self, transfer: Transfer) -> edit [u8] {
  require @is_held_for(transfer)

  @core[transfer.base..transfer.base + transfer.length]
}

// This is false for any transfer from another memory. One from a copy of this memory passes if its
// segment is locked at the same place here.
fn Memory.is_held_for(self, transfer: Transfer) -> Bool {
  descriptor = @descriptor(transfer.segment) else return false
  descriptor.is_locked()
    and descriptor.length == transfer.length
    and (transfer.length == 0 or descriptor.base == transfer.base)
}

// Copies a descriptor's lock to the map. It can't be a method, since the two disagree until then.
fn show_lock(edit map: Layout, table: Table, segment: Segment) {
  proved require if block_of(table, segment) is some(now) {
    any block in map.blocks { block.base == now.base }
  }

  claim map.size == old map.size and map.blocks.size == old map.blocks.size
  claim every i, was in old map.blocks {
    map.blocks[i]
      == if block_of(table, segment) is some(now) and now.base == was.base {
        Block { ..was, is_locked: now.is_locked }
      } else {
        was
      }
  }

  if table.find(segment) is some(descriptor) and descriptor.is_present() {
    map.set_locked(map.position_of(descriptor.base), descriptor.is_locked())
  }
}
