// Finds tags that nearly always appear together, by counting pairs just as single tags are counted.
import ./activity { Activity }
import ./posts { Tag, area_of }

// Fewer shared posts than this could be a coincidence.
const min_shared_posts = 5

// It takes less to stay together than to join, so that a pair near the line doesn't keep parting.
const percent_to_join = 90
const percent_to_stay = 75

// Each tag's companions, in order of name. A tag that has none is left out.
pub type Companions = Map<Tag, List<Tag>>

pub spec fn are_listed(companions: Companions, tag: Str, other: Str) -> Bool {
  companions.get(tag) is some(others) and others.has(other)
}

pub spec fn are_mutual(companions: Companions) -> Bool {
  every tag: Tag, other: Tag {
    are_listed(companions, tag, other) == are_listed(companions, other, tag)
  }
}

spec fn truly_share(activity: Activity, tag: Str, other: Str, percent: Int) -> Bool {
  both = activity.true_shared(tag, other)
  tag != other
    and area_of(tag) == area_of(other)
    and both >= 5
    and both * 100 >= activity.true_recent(tag) * percent
    and both * 100 >= activity.true_recent(other) * percent
}

// README.md's rule, about the true counts. No pair is below 75%, and no new one is below 90%.
pub spec fn are_all_true(activity: Activity, before: Companions, after: Companions) -> Bool {
  every tag, others in after {
    every other in others {
      truly_share(activity, tag, other, 75)
        and (are_listed(before, tag, other) or truly_share(activity, tag, other, 90))
    }
  }
}

// `before` is what was found at the last tick.
pub fn find(activity: Activity, before: Companions) -> Companions {
  proved require are_mutual(before)

  // An error in counting can hide a companion, but can't invent one.
  claim are_all_true(activity, before, result) and are_mutual(result)

  var companions = Companions()
  for (first, second, count) in activity.frequent_pairs(min_shared_posts) {
    invariant are_all_true(activity, before, companions) and are_mutual(companions)

    were_companions = before.get(first) is some(others) and others.has(second)
    percent = if were_companions { percent_to_stay } else { percent_to_join }

    // It has to hold for both, or a large tag would swallow every small one that rides along.
    most = max(activity.recent(first).high, activity.recent(second).high)
    if i128(count) * 100 < i128(most) * percent { continue }
    prove truly_share(activity, first, second, percent)
    prove truly_share(activity, second, first, percent)
    companions.get_or_insert(first, []).push(second)
    companions.get_or_insert(second, []).push(first)
  }

  for _, edit tags in companions { tags.sort() }

  companions
}
