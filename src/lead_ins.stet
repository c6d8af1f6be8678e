// The last few posts of each recent tag, which introduce it to a new follower.
import ./activity { Activity, recent_periods }
import ./posts { Post, Tag }

const posts_per_tag = 3

pub type LeadIns { pub readonly by_tag: Map<Tag, List<Frozen<Post>>> = Map() }
  claim every tag, kept in @by_tag {
    kept.size <= 3 and every post in kept { post.content.tags.has(tag) }
  }

pub spec fn LeadIns.has_none_after(self, id: Int) -> Bool {
  every _, kept in @by_tag {
    every post in kept { post.id <= id }
  }
}

pub fn LeadIns.new() -> LeadIns { LeadIns {} }

// `activity` has to have recorded the post already.
pub fn LeadIns.remember(edit self, post: Frozen<Post>, activity: Activity) {
  claim @by_tag.size <= 6 * activity.counters
  claim if (old self).has_none_after(post.id - 1) { @has_none_after(post.id) }

  for tag in post.content.tags {
    edit kept = @by_tag.get_or_insert(tag, [])
    if kept.size >= posts_per_tag { kept.remove(0) }
    kept.push(post)
  }

  // There's room for every tag that can have a recent counter, and some to spare, so that clearing
  // out the others is seldom needed.
  if @by_tag.size > (recent_periods + 1) * activity.counters { @forget_quiet_tags(activity) }
}

pub fn LeadIns.forget_quiet_tags(edit self, activity: Activity) {
  claim @by_tag.size <= 5 * activity.counters
  claim every id: Size {
    if (old self).has_none_after(id) { @has_none_after(id) }
  }

  @by_tag.retain((tag, _) => activity.recent(tag).low > 0)
  proof pigeonhole(@by_tag.keys(), tag => tag, activity.recently_counted())
}

// Oldest first.
pub fn LeadIns.posts(self, tag: Str) -> List<Frozen<Post>> { @by_tag.get(tag) else [] }
