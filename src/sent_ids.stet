// Remembers, in fixed memory, which posts a subscriber has been sent.

const max_listed = 4096

pub type SentIds {
  listed: Deque<Size> = Deque(),  // in the order they were sent
  pub readonly newest: Size = 0,
  forgotten_through: Size = 0,  // Any id up to this one may have been dropped from the list.
}
  claim @listed.size <= max_listed
  claim @newest <= @forgotten_through or @listed.has(@newest)

pub fn SentIds.new() -> SentIds { SentIds {} }

// An id that's too old to tell counts as sent. That can cost a lead-in, but never repeats a post.
pub fn SentIds.is_unsent(self, id: Size) -> Bool {
  id > @newest or (@forgotten_through < id < @newest and not @listed.has(id))
}

pub fn SentIds.add(edit self, id: Size) {
  claim not @is_unsent(id) and @newest == max(old @newest, id)
  claim every other: Size {
    if @is_unsent(other) { (old self).is_unsent(other) }
  }

  if @listed.size == max_listed and @listed.pop_front() is some(dropped) {
    @forgotten_through = max(@forgotten_through, dropped)
  }

  @listed.push_back(id)
  @newest = max(@newest, id)
}

pub fn SentIds.count(self) -> Size { @listed.size }

// Once it's full, it never grows again.
pub fn SentIds.is_full(self) -> Bool { @listed.size == max_listed }
