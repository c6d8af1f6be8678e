# Follow Whatever Is Rising

A TCP broker for tagged posts. A subscriber asks for a few places in a client's area, and the
broker fills them with the tags that are suddenly busy, and forwards their posts.

    stet build
    tmp/main --listen 127.0.0.1:9000 --period 10s

**There's no sign-in,** so listen only where you trust every caller. Nothing is saved.

**Nothing rises in the first five periods,** while the broker learns what's usual. That's 50 seconds
above, and 5 minutes with the default `--period 1m`. Pins work at once.

Connect, as with `nc 127.0.0.1 9000`, and send `subscribe acme 3`. Once the 50 seconds are over,
send `publish acme/sale,acme/spring Half price` ten times from another connection, and a second
later `publish acme/spring Sold out`. The subscriber sees:

    ok
    attach acme/sale rising acme/spring
    lead 8 acme/sale,acme/spring Half price
    lead 9 acme/sale,acme/spring Half price
    lead 10 acme/sale,acme/spring Half price
    post 11 acme/spring Sold out
    detach acme/sale faded

## Protocol
Lines are UTF-8, of up to 4096 bytes. A tag is `AREA/NAME`, of up to 96 bytes, in any case. `TAGS`
is a list of them with commas between.

| Command | Reply | |
|-|-|-|
| `publish TAGS [TEXT]` | `ok ID` | Up to 16 tags, and 1024 bytes of text with no control characters |
| `subscribe AREA PLACES` | `ok` | 1 to 32 places, in one area per connection. Send it again to change the number |
| `pin TAG`, `unpin TAG` | `ok` | A pin holds one of your places |
| `count TAG` | `ok recent LOW HIGH usual LOW HIGH` | Bounds on the tag's posts, with both ends included |

A command that's refused gets `error CODE`, and changes nothing. The codes are `bad-tag`,
`too-many-tags`, `bad-text`, `text-too-long`, `bad-area`, `bad-places`, `not-subscribed`,
`wrong-area`, `too-many-pins` and `not-pinned`. These lines can come at any time:

| Line | |
|-|-|
| `attach TAG rising\|pinned [TAGS]` | You now follow the topic TAG, along with its companions |
| `lead ID TAGS [TEXT]` | After an `attach`, one of that tag's last three posts, if you haven't had it |
| `post ID TAGS [TEXT]` | A new post on a topic that you follow |
| `update TAG rising\|pinned [TAGS]` | The topic was pinned or unpinned, or its companions changed |
| `detach TAG faded\|displaced\|merged` | It isn't rising, it lost its place, or it's now part of another topic |
| `bye REASON` | The connection is closing: `not-a-command`, `line-too-long`, `too-slow`, `idle`, `full` or `shutting-down` |

## What counts as rising
The current period and the four before it are *recent*, and the 55 before those are *usual*. Twelve
times a period, the broker works out each tag's strength:

    recent posts / (the posts that its usual rate would have brought in that time + 5)

A tag needs a strength of 2, so one that's usually silent rises at its tenth post. The strongest
get the places that aren't pinned. A topic that you already follow counts 1.5 times, so that close
rivals don't keep trading places. Two tags of one area are *companions*, and share a place, if they
share at least five recent posts, and those are at least 90% of each one's.

Counts are exact while a period has at most `--counters` different tags (4096 by default), and four
times as many pairs. Past that the bounds widen, and the broker uses their cautious ends, so it may
miss a small riser or a companion. With the default, floods of the largest posts took it to 270 MB
at most, and 4000 ordinary tags with 500 subscribers took 55 MB, at over 100,000 posts a second.

## What's proved, and what's tested
Proved:
- A subscription never has more topics than places. Every pin is one of its topics, and only its own
  `unpin` removes it.
- The bounds that are worked out for a tag hold its true recent and usual counts, and a tag that's
  repeated in a post counts once.
- A period never uses more than its counters. Its bounds differ by at most the number of tags that
  were posted in it, with repeats, divided by the number of counters.
- A subscriber's outbox never gives out the same post twice, live or as a lead-in.
- A topic that isn't pinned is only chosen if its tag was truly busier than usual when strengths
  were worked out.
- The broker's own code can't overflow or index out of range, short of 2^56 events.

Only tested, by examples and against a model that keeps every post: that the strongest risers are
the ones chosen, which tags are companions, which posts are lead-ins, that followers get all of
their topics' posts and no others, and that the lines sent match the subscription. Examples alone
test parsing, how bounds are printed, the clock, slow and racing clients, and the limit on the
memory for lead-ins.

Checked at run time: that the index of followers agrees with the subscriptions, and that a counted
pair has two tags. If either failed, the broker would stop.
