// Which tags are rising. This is worked out once a tick, and shared by all subscribers.
import ./activity { Activity }
import ./companions { Companions }
import ./posts { Area, Tag, area_of }

// A tag's recent count, as a percentage of what would be unremarkable for it.
pub type Strength = i128 where 0 <= it <= 1 << 80

const min_strength = 200

// So many posts are unremarkable even for a tag that's usually silent.
const chance_posts = 5

pub data Riser { tag: Tag, strength: i128 } where strength >= 0

pub type Trends {
  pub readonly strengths: Map<Tag, Strength>,  // the tags that could keep a place
  risers: Map<Area, List<Riser>>,              // those that could win one, strongest first
  pub readonly companions: Companions,
}
  claim every _, ranked in @risers { all_have_strength(ranked, @strengths) }
  claim every area, ranked in @risers { all_in_area(ranked, area) }
  claim companions.are_mutual(@companions)
  claim every tag, others in @companions {
    every other in others { area_of(other) == area_of(tag) }
  }

pub spec fn all_in_area(risers: [Riser], area: Str) -> Bool {
  every riser in risers { area_of(riser.tag) == area }
}

pub spec fn Trends.is_true_of(self, activity: Activity) -> Bool {
  every tag, _ in @strengths { activity.is_truly_busier_than_usual(tag) }
}

// No tag could win a place unless it's truly busier than usual.
pub spec fn Trends.has_true_risers(self, activity: Activity) -> Bool {
  every _, ranked in @risers {
    every riser in ranked { activity.is_truly_busier_than_usual(riser.tag) }
  }
}

pub spec fn all_have_strength(risers: [Riser], strengths: Map<Tag, Strength>) -> Bool {
  every riser in risers { strengths.has(riser.tag) }
}

// `recent` posts came in `recent_twelfths`, after `usual` had come in `usual_twelfths`.
fn strength_of(recent: Int, recent_twelfths: u16, usual: Int, usual_twelfths: u16) -> Strength {
  require recent >= 0, usual >= 0
  claim if result > 100 { recent * usual_twelfths > usual * recent_twelfths }

  // As a period goes by, the recent time grows from 48 twelfths (four periods) to 60 (five), which
  // is 125% of that. So a tag above 125 stays busier than usual to the period's end, with no more
  // posts.
  claim if result > 125 and recent_twelfths >= 48 { recent * usual_twelfths > usual * 60 }
  claim if usual_twelfths == 0 { result == 0 }

  // Just after the broker starts, no rise can be told from a steady rate.
  if usual_twelfths == 0 { return 0 }
  i128(recent) * 100 * usual_twelfths
    / (i128(usual) * recent_twelfths + i128(usual_twelfths) * chance_posts)
}

fn strength_now(activity: Activity, tag: Tag) -> Strength {
  // Every riser in a place is above this, since even a followed one needs a strength of 134.
  claim if result > 125 { activity.is_truly_busier_than_usual(tag) }

  // With these ends of the bounds, an error in counting can hide a rise but can't invent one.
  counts = activity.counts(tag)
  strength_of(
    counts.recent.low,
    activity.recent_twelfths(),
    counts.usual.high,
    activity.usual_twelfths(),
  )
}

// A followed topic counts for half as much again, so that close rivals don't keep trading places.
fn with_advantage(strength: Strength) -> i128 { strength * 3 / 2 }

pub fn Trends.new() -> Trends {
  claim result.strengths.is_empty() and result.risers.is_empty() and result.companions.is_empty()

  Trends { strengths: Map(), risers: Map(), companions: Map() }
}

// Returns the trends that follow these, at the next tick.
pub fn Trends.next(self, activity: Activity) -> Trends {
  claim result.is_true_of(activity) and result.has_true_risers(activity)
  claim companions.are_all_true(activity, @companions, result.companions)

  var strengths = Map<Tag, Strength>()
  for tag in activity.frequent_tags(chance_posts) {
    strength = strength_now(activity, tag)
    if with_advantage(strength) >= min_strength { strengths[tag] = strength }
  }

  Trends {
    risers: rank_by_area(strengths),
    strengths,
    companions: companions.find(activity, @companions),
  }
}

// A new period can end a rise, and the next tick may be late. This is quick enough to do at once.
pub fn Trends.drop_faded_risers(edit self, activity: Activity) {
  claim @has_true_risers(activity)
  claim identical(@strengths, old @strengths) and identical(@companions, old @companions)

  for _, edit ranked in @risers { ranked = still_rising(ranked, activity) }
}

fn still_rising(risers: [Riser], activity: Activity) -> List<Riser> {
  claim every riser in result {
    risers.has(riser) and activity.is_truly_busier_than_usual(riser.tag)
  }

  var rising = List<Riser>()
  for riser in risers {
    if strength_now(activity, riser.tag) >= min_strength { rising.push(riser) }
  }

  rising
}

// A topic can then keep its place, but none can win one or have companions.
pub fn Trends.keep_only_holders(edit self) {
  claim identical(@strengths, old @strengths) and @risers.is_empty() and @companions.is_empty()

  @risers = Map()
  @companions = Map()
}

fn rank_by_area(strengths: Map<Tag, Strength>) -> Map<Area, List<Riser>> {
  claim every area, ranked in result {
    all_have_strength(ranked, strengths) and all_in_area(ranked, area)
  }

  var areas = Map<Area, List<Riser>>()
  for tag, strength in strengths {
    if strength >= min_strength {
      areas.get_or_insert(area_of(tag), []).push(Riser { tag, strength })
    }
  }

  for _, edit risers in areas { rank(edit risers) }

  areas
}

fn rank(edit risers: [Riser]) { risers.sort_by(riser => (-riser.strength, riser.tag[..])) }

// Returns those of the followed tags that still deserve a place, strongest first.
pub fn Trends.holders(self, followed: [Tag]) -> List<Riser> {
  claim all_have_strength(result, @strengths)
  claim every riser in result { followed.has(riser.tag) }

  var holders =
    followed.filter_map(tag => Riser { tag, strength: with_advantage(try @strengths.get(tag)) })
  rank(edit holders)
  holders
}

// Returns the area's tags that could win a place, strongest first.
pub fn Trends.challengers(self, area: Str) -> [Riser] {
  claim all_have_strength(result, @strengths) and all_in_area(result, area)

  @risers.get(area) else return []
}

// Returns the tag with the better claim to the next place. A holder wins a tie.
pub fn stronger(holder: read Riser?, challenger: read Riser?) -> Tag? {
  claim result == holder?.tag or result == challenger?.tag
  claim (result is none) == (holder is none and challenger is none)

  rival = challenger else return holder?.tag
  if holder is some(held) and held.strength >= rival.strength { held.tag } else { rival.tag }
}

pub fn Trends.companions_of(self, tag: Str) -> List<Tag> {
  claim every other in result { area_of(other) == area_of(tag) }

  @companions.get(tag) else []
}

// The topic of this name is muted if its tag is, or any of its present companions.
pub fn Trends.is_muted(self, name: Str, mutes: Set<Tag>) -> Bool {
  claim result == any tag in mutes { tag == name or companions.are_listed(@companions, name, tag) }

  mutes.has(name) or (@companions.get(name) is some(others) and others.any(tag => mutes.has(tag)))
}
