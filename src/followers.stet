// An index of the subscribers' topics, so that a post only visits those who follow it.
import ./posts { Tag }
import ./subscriber { ClientId }
import ./subscription { Topic, covers, tags_of }

pub type Followers { pub readonly by_tag: Map<Tag, Set<ClientId>> = Map() }
  // Nothing is kept of a tag that nobody follows.
  claim every _, ids in @by_tag { not ids.is_empty() }

pub spec fn Followers.has(self, tag: Str, id: ClientId) -> Bool { is_listed(@by_tag, tag, id) }

spec fn is_listed(by_tag: Map<Tag, Set<ClientId>>, tag: Str, id: ClientId) -> Bool {
  by_tag.get(tag) is some(ids) and ids.has(id)
}

pub fn Followers.new() -> Followers { Followers {} }

pub fn Followers.add(edit self, id: ClientId, topics: [Topic]) {
  claim every tag: Tag, other: ClientId {
    @has(tag, other) == ((old self).has(tag, other) or (other == id and covers(topics, tag)))
  }

  tags = tags_of(topics)
  for added in tags {
    invariant every _, ids in @by_tag { not ids.is_empty() }
    invariant every tag: Tag, other: ClientId {
      is_listed(@by_tag, tag, other)
        == ((old self).has(tag, other)
          or (other == id and covers(topics, tag) and not _rest.has(tag)))
    }

    @by_tag.get_or_insert(added, Set()).add(id)
  }
}

pub fn Followers.remove(edit self, id: ClientId, topics: [Topic]) {
  proved require every tag: Tag {
    if covers(topics, tag) { @has(tag, id) }
  }

  claim every tag: Tag, other: ClientId {
    @has(tag, other) == ((old self).has(tag, other) and not (other == id and covers(topics, tag)))
  }

  tags = tags_of(topics)
  for removed in tags {
    invariant every _, ids in @by_tag { not ids.is_empty() }
    invariant every tag: Tag, other: ClientId {
      is_listed(@by_tag, tag, other)
        == ((old self).has(tag, other)
          and not (other == id and covers(topics, tag) and not _rest.has(tag)))
    }

    prove is_listed(@by_tag, removed, id)
    edit ids = @by_tag[removed]
    ids.swap_remove(id)
    if ids.is_empty() { @by_tag.swap_remove(removed) }
  }
}

pub fn Followers.replace(edit self, id: ClientId, before: [Topic], after: [Topic]) {
  proved require every tag: Tag { @has(tag, id) == covers(before, tag) }
  claim every tag: Tag, other: ClientId {
    @has(tag, other) == if other == id { covers(after, tag) } else { (old self).has(tag, other) }
  }

  @remove(id, before)
  @add(id, after)
}
