// The last few posts of each recent tag, which introduce it to a new follower.
import ./activity { Activity, Counters, recent_periods }
import ./posts { Post, Tag }

const posts_per_tag = 3

pub type LeadIns { max_tags: Size, by_tag: Map<Tag, List<Frozen<Post>>> = Map() }

// There's room for every tag that can have a recent counter, and some to spare, so that clearing
// out the others is seldom needed.
pub fn LeadIns.new(counters: Counters) -> LeadIns {
  LeadIns { max_tags: (recent_periods + 1) * counters }
}

// `activity` has to have recorded the post already.
pub fn LeadIns.remember(edit self, post: Frozen<Post>, activity: Activity) {
  for tag in post.content.tags {
    edit kept = @by_tag.get_or_insert(tag, [])
    if kept.size >= posts_per_tag { kept.remove(0) }
    kept.push(post)
  }

  if @by_tag.size > @max_tags { @forget_quiet_tags(activity) }
}

pub fn LeadIns.forget_quiet_tags(edit self, activity: Activity) {
  @by_tag.retain((tag, _) => activity.recent(tag).low > 0)
}

// Oldest first.
pub fn LeadIns.posts(self, tag: Str) -> List<Frozen<Post>> { @by_tag.get(tag) else [] }
