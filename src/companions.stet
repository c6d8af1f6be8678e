// Finds tags that nearly always appear together, by counting pairs just as single tags are counted.
import ./activity { Activity }
import ./posts { Tag, area_of }

// Fewer shared posts than this could be a coincidence.
const min_shared_posts = 5
const min_percent = 90

// README.md's rule, about the true counts.
pub spec fn are_truly_companions(activity: Activity, tag: Str, other: Str) -> Bool {
  both = activity.true_shared(tag, other)
  tag != other
    and area_of(tag) == area_of(other)
    and both >= 5
    and both * 10 >= activity.true_recent(tag) * 9
    and both * 10 >= activity.true_recent(other) * 9
}

pub spec fn are_all_true(activity: Activity, companions: Map<Tag, List<Tag>>) -> Bool {
  every tag, others in companions {
    every other in others { are_truly_companions(activity, tag, other) }
  }
}

// Returns each tag's companions, in order of name. A tag that has none is left out.
pub fn find(activity: Activity) -> Map<Tag, List<Tag>> {
  // An error in counting can hide a companion, but can't invent one.
  claim are_all_true(activity, result)

  var companions = Map<Tag, List<Tag>>()
  for (first, second, count) in activity.frequent_pairs(min_shared_posts) {
    invariant are_all_true(activity, companions)

    // It has to hold for both, or a large tag would swallow every small one that rides along.
    most = max(activity.recent(first).high, activity.recent(second).high)
    if i128(count) * 100 < i128(most) * min_percent { continue }
    prove are_truly_companions(activity, first, second)
    prove are_truly_companions(activity, second, first)
    companions.get_or_insert(first, []).push(second)
    companions.get_or_insert(second, []).push(first)
  }

  for _, edit tags in companions { tags.sort() }

  companions
}
