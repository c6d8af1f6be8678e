// Finds tags that nearly always appear together, by counting pairs just as single tags are counted.
import ./activity { Activity }
import ./posts { Tag }

// Fewer shared posts than this could be a coincidence.
const min_shared_posts = 5
const min_percent = 90

// Returns each tag's companions, in order of name. A tag that has none is left out.
pub fn find(activity: Activity) -> Map<Tag, List<Tag>> {
  var companions = Map<Tag, List<Tag>>()
  for (first, second, count) in activity.frequent_pairs(min_shared_posts) {
    // It has to hold for both, or a large tag would swallow every small one that rides along.
    most = max(activity.recent(first).high, activity.recent(second).high)
    if i128(count) * 100 < i128(most) * min_percent { continue }
    companions.get_or_insert(first, []).push(second)
    companions.get_or_insert(second, []).push(first)
  }

  for _, edit tags in companions { tags.sort() }

  companions
}
