# Follow Whatever Is Rising

This is a TCP broker for people who can't predict which of thousands of tags will take off today.
Feeds publish tagged posts to it. A subscriber asks for a few *places* in one client's *area*, and
the broker fills them with the tags that are suddenly busy, and forwards their posts. Tags that
nearly always appear together are *companions*, and count as one *topic*.

## Try it
Build the broker and start it. The short period makes things happen in seconds.

    stet build
    tmp/main --listen 127.0.0.1:9000 --period 1s

In a second terminal, use bash to subscribe to three places in the area `acme`:

    exec 3<>/dev/tcp/127.0.0.1/9000
    echo 'subscribe acme 3' >&3
    cat <&3

In a third, be the feed. It waits for five periods, while the broker learns what's usual.

    sleep 5
    exec 3<>/dev/tcp/127.0.0.1/9000
    for i in {1..10}; do echo 'publish acme/sale,acme/spring Half price'; done >&3
    sleep 1
    echo 'publish acme/spring Sold out' >&3
    head -n 11 <&3

The feed gets `ok 1` to `ok 11`. The subscriber is attached to the topic, led in by its last three
posts, sent the new one, and detached a few seconds later:

    ok
    attach acme/sale rising acme/spring
    lead 8 acme/sale,acme/spring Half price
    lead 9 acme/sale,acme/spring Half price
    lead 10 acme/sale,acme/spring Half price
    post 11 acme/spring Sold out
    detach acme/sale faded

## Running it
| Option | Default | What it sets |
|-|-|-|
| `--period` | `1m` | The unit of time for counting, from 1s to 24h |
| `--counters` | `4096` | How many different tags a period can count exactly, up to 100000 |
| `--queue` | `8` | How many whole MB a subscriber may fall behind, from 1 to 64 |
| `--names` | `100` | How many named subscriptions may exist, from 1 to 10000 |
| `--keep` | `72h` | How long one may be away at a stretch, from 1s to 168h |

- **There's no sign-in,** so listen only where you trust every caller. Anyone can use any area, and
  resume any name that they know.
- **Nothing is saved,** so no count, subscription or name outlasts a restart.
- **Nothing rises in the first five periods,** though pins work at once. Steady tags can rise by
  chance just after that, since what's usual then rests on very few periods.

### Memory
**Set `STET_MEMORY=2G` to hold 100 full named subscriptions** with the default options. Without the
variable, the limit is the container's or the machine's memory. For other loads, go by these
measurements, since no ceiling in bytes is proved:

- Counting took up to 270 MB in floods of the largest posts, with the default counters. One flood
  was still rising when it was stopped, so allow for more.
- A full named subscription takes up to a fifth more than `--queue`, so set the limit to twice that
  for each. It holds that memory until it ends or gets `forget`, so a limit that's too low can have
  posts refused for as long as `--keep`.
- A stalled subscriber takes a little over twice `--queue`, which is 18 MB by default. The broker
  lets in a client for each 4 MB of its limit, so it doesn't reserve room for them all to stall.

Every post gets `error full` while the broker would pass 70% of its limit. That counts the room that
it keeps for queues to grow, for every name to catch up at once, and for working out the risers, so
`resume`, `count` and `forget` still work. If new topics wouldn't fit in 75%, it attaches no risers
and parts all companions, in every area, until they do. **Only posts are refused for lack of
memory.** If other commands use it up, as thousands of large subscriptions could, connections are
ended.

## What counts as rising
The current period and the four before it are *recent*, and the 55 before those are *usual*. Twelve
times a period there's a *tick*, at which the broker works out each tag's strength:

    recent posts / (the posts that its usual rate would have brought in that time + 5)

A tag needs a strength of 2, so one that's usually silent rises at its tenth post. The strongest get
the places that aren't pinned. A topic that you already follow counts 1.5 times, so that close
rivals don't keep trading places. Two tags of one area become companions if they share at least five
recent posts, and those are at least 90% of each one's. They stay so, from tick to tick, while they
share five and those are at least 75%.

Periods go by the time since the broker started, and a post or a `count` belongs to the one in which
it's read. So a steady tag doesn't rise, however large it is, **unless a backlog lands at once,** as
it does after the broker was paused. A broker that's too busy skips ticks, and topics may then come
and go late.

Counts are exact while a period has at most `--counters` different tags, and four times as many
pairs. Past that the bounds widen, and the broker uses their cautious ends, so it may miss a small
riser or a companion. All areas share the counters, so give a busy broker more. Pairs usually run
out first, since a post with five tags has ten.

## Protocol
Lines are UTF-8, of up to 4096 bytes. A tag is `AREA/NAME`, of up to 96 bytes, in any case. `TAGS`
is a list of them with commas between. The invisible characters U+00AD, U+200B, U+2060, U+FE0E,
U+FE0F and U+FEFF are dropped from areas and names.

| Command | Reply | Details |
|-|-|-|
| `publish TAGS [TEXT]` | `ok ID` | Takes up to 16 tags, and 1024 bytes of text with no control characters, U+2028 or U+2029 |
| `subscribe AREA PLACES` | `ok` | Takes 1 to 32 places, in one area per connection. Send it again to change the number |
| `subscribe AREA PLACES NAME` | `ok` | Starts a named subscription, which outlasts its connection. NAME is spelled and compared as an area is |
| `resume NAME ID` | A catch-up, then `ok` | ID is that of the last `post` or `lead` that you got, or 0 |
| `forget` | `ok` | Frees your subscription's name, and leaves an ordinary one |
| `pin TAG`, `unpin TAG` | `ok` | A pin holds one of your places |
| `mute TAG`, `unmute TAG` | `ok` | Keeps a topic out of your places. You can mute 100 tags of your area |
| `count TAG` | `ok recent LOW HIGH usual LOW HIGH` | Gives bounds on the tag's posts, with both ends included |

A command that's refused gets `error CODE`, and changes nothing. The codes are `bad-tag`,
`too-many-tags`, `bad-text`, `text-too-long`, `bad-area`, `bad-places`, `not-subscribed`,
`wrong-area`, `too-many-pins`, `not-pinned`, `too-many-mutes`, `not-muted`, `bad-name`, `bad-id`,
`already-subscribed`, `no-such-name`, `name-taken`, `too-many-names`, `not-named` and `full`. A post
only gets `full` if nothing else is wrong with it, so it can be sent again later.

| Line that can come at any time | Meaning |
|-|-|
| `attach TAG rising\|pinned [TAGS]` | You now follow the topic TAG, along with its companions |
| `lead ID TAGS [TEXT]` | After an `attach`, this is one of that tag's last three posts, if you haven't had it |
| `post ID TAGS [TEXT]` | This is a new post on a topic that you follow |
| `update TAG rising\|pinned [TAGS]` | The topic was pinned or unpinned, or its companions changed |
| `detach TAG merged\|muted\|displaced\|faded` | It's now part of another topic, it's muted, it lost its place, or it isn't rising. The first that applies is given |
| `bye REASON` | The connection is closing: `not-a-command`, `line-too-long`, `too-slow`, `replaced`, `idle`, `full` or `shutting-down` |

**Read your replies as you send.** The broker stops reading from a client that leaves them unread.
One that reads nothing for 60 seconds is dropped without a word, along with any posts that the
broker hadn't read yet. Below about 50 kbit/s, TCP can make a reader look as if it had stopped.

**A first line that looks like HTTP closes the connection** with no reply, even
`publish a/x HTTP/2`. That keeps web pages from posting, so a feed whose text could end that way
should begin with `count`.

### Falling behind
Publishers never wait for a subscriber, which has a queue of `--queue` MB. A message counts as its
text, 96 bytes for each tag and 96 more. If your queue would overflow, you get all that was queued,
then `bye too-slow`, and then the end of the connection. You have to keep reading, and **finish
within five minutes** of the broker's writing that line.

Your next command is run within two seconds, however far behind you are, so you can mute a flood
that's faster than your link. **That doesn't include a slow tick,** during which no command is run.
With 10,000 subscriptions of the largest topics, one took 3 to 12 seconds. The command's notices and
reply come after all that was queued. Later commands wait for that reply, so send the urgent one
first.

### Muting
A topic is *muted* while its tag, or any of its present companions, is one that you've muted. It
gives its place to the next strongest riser at once, or at the tick when it gains that companion. A
post with a muted tag still reaches you whole if it's on a topic that you follow. Mutes use no
places, and last as long as your subscription.

**A pinned topic stays even if it's muted,** and its mute takes effect when you unpin it.

**A muted topic can return under another tag** that isn't its companion, such as one that's on only
88% of its posts, or one that was missed for lack of counters. Mute that tag as well.

### Going away and coming back
A named subscription carries on when its connection ends, or is dropped as too slow. Its pins and
mutes stay, risers come and go, and it keeps its latest lines, as many as fit in `--queue`. It ends,
and frees its name, once it has been away for `--keep`.

A catch-up is an `attach` for each topic that you followed just after the id that you give, in byte
order, and then every line since. Give the id that you got *last*, which may not be the highest,
since a lead-in can be older than the posts before it. If that id's line isn't kept, the catch-up
starts at the oldest line that is. It then **begins with the line `gap`,** unless you gave the last
post or lead-in that was forgotten, or gave 0 and none was.

**A new subscription resumes from 0 until it gets a post or a lead-in.** Never give it an id from an
earlier subscription, as after a restart, or you may skip posts with no `gap`.

A catch-up doesn't count toward your queue, and discards nothing, so you can try again. If another
connection still has the subscription, it gets `bye replaced`, and may miss what was queued for it.

## What's proved
`stet prove` proves these for any order of posts, commands and ticks. None rests on a check at run
time.

- **Places and pins.** A subscriber never has more topics than places, and all are in its area. A
  pin holds its place until it's unpinned or the subscription ends. A valid command about places,
  pins or mutes is always carried out, and a refused one changes nothing.
- **Mutes.** Only a pin can put a muted tag in a place. Neither `mute` nor `unmute` changes a count
  or another subscriber.
- **Counts.** A tag's true counts lie within its bounds, in the period that the clock gives. The two
  ends differ by at most the number of tags posted in that time, divided by `--counters`.
- **Rising.** A topic that isn't pinned only wins a place while it's truly busier than usual, and
  from a period's first tick to its end only such topics and pins hold places. At each tick,
  companions truly share the posts that the rule above asks for.
- **Delivery.** A new post is queued once for each connected subscriber that follows any of its
  tags, and for nobody else. No post is queued twice for a subscription, live or as a lead-in. The
  last notice for each topic is true, until the subscriber is dropped.
- **Falling behind.** A queue never passes `--queue`, and a subscriber is only dropped as too slow
  when a message wouldn't fit. Its connection is handed all that was queued, in order.
- **Being away.** A named subscription keeps the latest of the lines that it would be sent live. If
  you resume with the last id that you got, you get exactly the later posts and lead-ins, in order,
  or else one is missing and you're told `gap`.
- **Names.** A name belongs to one connection at most, and there are at most `--names`. A named
  subscription only ends while it's away, at the first check that's `--keep` or more after the
  broker found it so.
- **Memory.** The broker keeps at most 80 counters, and 18 posts for lead-ins, for each of
  `--counters`. A post is accepted just when the check for memory passes, and one that's refused
  takes no id and is neither counted nor forwarded.
- **Connections.** A connection gives the broker only its own client's commands. Its end takes away
  its subscription, unless that has a name, and affects no other.
- **Arithmetic and lookups.** The program's own code can't overflow, index out of range or miss a
  key, short of 2^56 events.

## What's only tested
`stet test --scripts` tests these, and each script in slow/ says how to run it.

- **That risers and companions are found,** and that the strongest get the places, is tested against
  a model that keeps every post. So are exact counts, ties, the choice of lead-ins, the order of
  notices and the reason for a `detach`.
- **That a subscriber which is away gets the same risers and lead-ins** is tested against one that
  stays. That one subscriber's mutes never change another's later lines is tested against a broker
  without them.
- **Reading and writing** are tested by examples, with generated backlogs and with every Unicode
  character. The proofs begin once a command is parsed, and end where lines are handed to a
  connection, so they leave out spelling, printing, the order of replies and the goodbyes.
- **Timing** is tested on a simulated clock and on the built broker. That covers the two seconds,
  the timeouts, that ticks come at all, and keeping pace with 500 subscribers.
- **That the room kept behind `error full` is enough** is tested by running the built broker short
  of memory, since the sizes are estimates.
