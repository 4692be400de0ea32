// A list that an interrupt can add to. A List would grow by itself, and the allocator divides.

// The slots beyond `size` hold blanks, or items that were removed.
pub type Buffer<T> { slots: List<T>, pub readonly size: Size = 0 }
  claim @size <= @slots.size

pub fn Buffer.new<T: Plain>(capacity: Size, blank: T) -> Buffer<T> {
  claim result.size == 0, result.capacity() == capacity

  Buffer { slots: List.filled(capacity, blank) }
}

pub fn Buffer.capacity<T>(self) -> Size { @slots.size }
pub fn Buffer.items<T>(self) -> edit [T] { @slots[..@size] }
pub fn Buffer.clear<T>(edit self) { @size = 0 }

pub fn Buffer.push<T>(edit self, take item: T) {
  proved require @size < @capacity()
  claim identical(@items(), (old self).items() + [item]), @capacity() == (old self).capacity()

  @slots[@size] = item
  @size += 1
}

pub fn Buffer.remove_last<T>(edit self) {
  require @size > 0

  @size -= 1
}

// This allocates, so it's not for an interrupt.
pub fn Buffer.make_room<T: Plain>(edit self, count: Size, blank: T) {
  claim identical(@items(), (old self).items()), @capacity() >= @size + count

  @slots.grow_to(@size + count, blank)
}
