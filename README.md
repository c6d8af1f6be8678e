# Follow Whatever Is Rising

A TCP broker for tagged posts. A subscriber asks for a few places in a client's area, and the
broker fills them with the tags that are suddenly busy, and forwards their posts.

    stet build
    tmp/main --listen 127.0.0.1:9000 --period 10s

**There's no sign-in,** so listen only where you trust every caller. Nothing is saved, so
nothing outlasts a restart.

**Nothing rises in the first five periods,** while the broker learns what's usual. That's 50 seconds
above, and 5 minutes with the default `--period 1m`. Pins work at once. **Steady tags can rise by
chance just after that,** since what's usual then rests on very few periods.

Connect, as with `nc 127.0.0.1 9000`, and send `subscribe acme 3`. Once the 50 seconds are over,
send `publish acme/sale,acme/spring Half price` ten times from another connection, and a second
later `publish acme/spring Sold out`. The subscriber sees:

    ok
    attach acme/sale rising acme/spring
    lead 8 acme/sale,acme/spring Half price
    lead 9 acme/sale,acme/spring Half price
    lead 10 acme/sale,acme/spring Half price
    post 11 acme/spring Sold out
    detach acme/sale faded

## Protocol
Lines are UTF-8, of up to 4096 bytes. A tag is `AREA/NAME`, of up to 96 bytes, in any case. `TAGS`
is a list of them with commas between. The invisible characters U+00AD, U+200B, U+2060, U+FE0E,
U+FE0F and U+FEFF are dropped from areas and names.

| Command | Reply | |
|-|-|-|
| `publish TAGS [TEXT]` | `ok ID` | Up to 16 tags, and 1024 bytes of text with no control characters, U+2028 or U+2029 |
| `subscribe AREA PLACES` | `ok` | 1 to 32 places, in one area per connection. Send it again to change the number |
| `subscribe AREA PLACES NAME` | `ok` | Starts a named subscription, which outlasts its connection |
| `resume NAME ID` | A catch-up, then `ok` | ID is that of the last `post` or `lead` that you got, or 0 |
| `forget` | `ok` | Frees your subscription's name, and leaves an ordinary one |
| `pin TAG`, `unpin TAG` | `ok` | A pin holds one of your places |
| `mute TAG`, `unmute TAG` | `ok` | Keeps a topic out of your places, unless you pin it. Up to 100 tags of your area |
| `count TAG` | `ok recent LOW HIGH usual LOW HIGH` | Bounds on the tag's posts, with both ends included |

**Read your replies as you send.** The broker stops reading from a client that leaves them unread,
and drops it after 60 seconds, along with any posts that it hadn't read yet.

**A first line that looks like HTTP closes the connection** with no reply, even `publish a/x HTTP/2`.
That keeps web pages from posting, so a feed whose text could end that way should begin with `count`.

A command that's refused gets `error CODE`, and changes nothing. The codes are `bad-tag`,
`too-many-tags`, `bad-text`, `text-too-long`, `bad-area`, `bad-places`, `not-subscribed`,
`wrong-area`, `too-many-pins`, `not-pinned`, `too-many-mutes`, `not-muted`, `bad-name`, `bad-id`,
`already-subscribed`, `no-such-name`, `name-taken`, `too-many-names`, `not-named` and `full`. A post
gets `full` if there's no memory for it and nothing else is wrong with it. It takes no id, and can be
sent again later. These lines can come at any time:

| Line | |
|-|-|
| `attach TAG rising\|pinned [TAGS]` | You now follow the topic TAG, along with its companions |
| `lead ID TAGS [TEXT]` | After an `attach`, one of that tag's last three posts, if you haven't had it |
| `post ID TAGS [TEXT]` | A new post on a topic that you follow |
| `update TAG rising\|pinned [TAGS]` | The topic was pinned or unpinned, or its companions changed |
| `detach TAG merged\|muted\|displaced\|faded` | The first that applies: it's now part of another topic, it's muted, it lost its place, or it isn't rising |
| `bye REASON` | The connection is closing: `not-a-command`, `line-too-long`, `too-slow`, `replaced`, `idle`, `full` or `shutting-down` |

Publishers never wait for a subscriber. Each subscriber has a queue of `--queue` MB, from 1 to 64
and 8 by default. A message counts as its text, 96 bytes for each tag and 96 more, so the default
holds about 10,800 five-tag posts of 200 bytes.

A lone post goes out at once, and a burst in rounds. With four cores, a batch of 30,000 posts reached
500 subscribers in about 2 seconds, from one feed or from 100.

**Your next command is run within two seconds, however far behind you are,** even during a catch-up.
So you can mute a flood that's faster than your link. Nothing that's queued is discarded, and the
command's notices and reply come after it. Later commands wait until that reply has been written, so
send the urgent one first.

A subscriber whose queue would overflow gets all that was queued, then `bye too-slow`, and then the
end of the connection, whether or not it keeps sending. It has to keep reading, and **finish within
five minutes** of the broker's writing that line. Below about 50 kbit/s, TCP can make a reader look
as if it had stopped.

## Muting
A topic is *muted* while its tag, or any of its present companions, is one that you've muted. It
gives up its place at once, or at the tick when it gains that companion, and the next strongest riser
gets the place. With one place, and `acme/sale` rising behind a giveaway, `mute acme/giveaway` gets:

    detach acme/giveaway muted
    attach acme/sale rising
    lead 40 acme/sale
    lead 41 acme/sale
    lead 42 acme/sale
    ok

Once a topic is no longer muted, it competes like any that you don't follow, and at once after
`unmute`. A post with a muted tag still reaches you whole if it's on a topic that you follow.
**A pinned topic stays even if it's muted,** and its mute takes effect when you unpin it.

**A muted topic can return under another tag.** That happens if the tag isn't its companion, such as
one that's on only 88% of its posts, or if pairs outrun `--counters` so that a companion is missed.
Mute that tag as well.

Mutes use no places, and change no count and no other subscriber's lines. They end with your
subscription, so they last while you're away, and through `forget` or a change of places.

## Going away and coming back
A name is spelled and compared as an area is. When a named subscription's connection ends, or it's
dropped as too slow, it carries on: pins and mutes stay, and risers come and go. Connected or away,
it keeps its latest `attach`, `update`, `detach`, `lead` and `post` lines, as many as fit in
`--queue`.

Send `subscribe acme 3 ann` and `pin acme/sale`. From another connection, send
`publish acme/sale Half price`, which arrives as post 1. Hang up the first connection, and send
`publish acme/sale Sold out`. On a new one, `resume ann 1` gets:

    attach acme/sale pinned
    post 2 acme/sale Sold out
    ok

That's an `attach` for each topic that you followed just after post 1, in byte order, and then
every line since. Give the id that you got *last*, which may not be the highest, since a lead-in can
be older than the posts before it. If that id's line isn't kept, the catch-up starts at the oldest
line that is. It then **begins with the line `gap`,** unless you gave the last post or lead-in that
was forgotten, or gave 0 and none was.

**A new subscription resumes from 0 until it gets a post or a lead-in.** Never give it an id from an
earlier subscription, as after a restart, or you may skip posts with no `gap`.

A catch-up doesn't count toward your queue, and discards nothing, so you can try again. If another
connection still has the subscription, it gets `bye replaced`, and may miss what was queued for it.

`--names` is how many named subscriptions may exist, from 1 to 10000 and 100 by default. One ends,
and frees its name, once it has been away for `--keep` at a stretch, or at most a sixth
of a period later. That's from 1s to 168h, and 72h by default. **Anyone who knows a name can resume
it, and none outlasts a restart.**

## What counts as rising
The current period and the four before it are *recent*, and the 55 before those are *usual*. Twelve
times a period, the broker works out each tag's strength:

    recent posts / (the posts that its usual rate would have brought in that time + 5)

A tag needs a strength of 2, so one that's usually silent rises at its tenth post. The strongest
get the places that aren't pinned. A topic that you already follow counts 1.5 times, so that close
rivals don't keep trading places. Two tags of one area become *companions*, and share a place, if
they share at least five recent posts, and those are at least 90% of each one's. They stay so, from
tick to tick, while they share five and those are at least 75%.

Periods go by the time since the broker started, however busy or paused it has been, and a post or a
`count` belongs to the period in which it's read. A broker that's too busy to work out the strengths
twelve times a period does so less often, and gives its clients most of the time. Topics may then
come and go late, but a tag that has stopped rising can't win a place meanwhile.

Counts are exact while a period has at most `--counters` different tags (4096 by default), and four
times as many pairs. Past that the bounds widen, and the broker uses their cautious ends, so it may
miss a small riser or a companion. All areas share the counters, and pairs usually run out first,
since a post with five tags has ten pairs.

## Memory
**Set `STET_MEMORY=2G` to hold 100 full named subscriptions** with the default options. No post was
refused with that, in any row of the last table below. Without the variable, the limit is the
container's or the machine's memory.

Posts get `error full` once the broker would pass 70% of its limit. That includes room that it keeps
free for queues to grow, for every named subscription to be caught up at once, and for working out
the risers, which is up to 52 MB with the default counters. So `resume`, `count` and `forget` still
work, and no kept line is discarded to make room. Posts are accepted again once there's some.

If a tick's new topics wouldn't fit in 75%, it attaches no risers and parts all companions, in every
area, until a tick at which they do. That takes thousands of subscriptions with large topics.

The broker keeps at most 80 counters, and 18 posts for lead-ins, for each of `--counters`. Each
subscriber can add a queue of `--queue` MB, and another that's being written to it. A named
one also keeps `--queue` MB of lines.

No ceiling in bytes is proved, so these are only measurements, with the default counters. Six kinds
of flood of the largest posts each ran for about 7 to 15 minutes, at least three times through
all 60 periods. The worst reached 263 MB after three minutes, and rose no further. An earlier flood
of another kind was at 270 MB and still rising when it was stopped after 90 seconds, so allow for
more. 4000 ordinary tags with 500 subscribers took 55 MB, at over 100,000 posts a second.

**Allow a little over twice `--queue` for each stalled subscriber,** which is 18 MB by default. It
costs less when they follow the same topics, since they share the posts. These had both queues full:

| Stalled subscribers | Posts | `--queue` | The broker took |
|-|-|-|-|
| 400 on one topic | 1000 bytes of text | 8 | 172 MB |
| 400 on one topic | no text | 8 | 369 MB |
| 100, each on its own topic | the largest | 1 | 114 MB |
| 100, each on its own topic | the largest | 8 | 1818 MB |
| 10, each on its own topic | the largest | 64 | 1315 MB |

One that reads nothing for 60 seconds is dropped, which frees its share. The broker lets in a client
for each 4 MB of its memory, whatever `--queue` is, so it doesn't reserve room for them all to
stall.

**A full named subscription takes up to a fifth more than `--queue`,** so set the limit to twice that.
These were away, and each had been sent twice what it keeps. Then 100 of them resumed at once:

| Named subscriptions | Posts | `--queue` | The broker took |
|-|-|-|-|
| 100 on one topic | 1000 bytes of text | 8 | 48 MB |
| 100 on one topic | no text | 8 | 188 MB |
| 100, each on its own topic | 1000 bytes of text | 8 | 814 MB |
| 100, each on its own topic | 1 byte of text | 8 | 718 MB |
| 100, each on its own topic | the largest | 8 | 944 MB |
| 100, each on its own topic | 1000 bytes of text | 1 | 113 MB |
| 10,000 on one topic | 1000 bytes of text | 1 | 396 MB |

They hold their memory until they end or get `forget`. So choose `--names` and `--queue` to fit the
machine, or posts may be refused for as long as `--keep`. Only posts are refused for lack of memory.
If other commands use it up, as thousands of large subscriptions could, connections are ended.

100 mutes of the longest tags add about 16 KB to a subscription. They cost little time unless they're
rising. When each of 10,000 subscriptions had muted 100 rising topics of 16 such tags, a tick held up
the broker for about 3 seconds, or up to 12 while they each followed 32 more. No command is run
during a tick.

## What's proved, and what's tested
These are proved of the broker that `main` runs, for any order of posts, requests and ticks:
- **Places and pins.** A subscriber never has more topics than the places that it asked for, and all
  of their tags are in its area. Every pin is one of its topics, and only its own `unpin` or the end
  of its subscription removes one. A valid request is always carried out, and a refused one changes
  nothing.
- **Mutes.** A topic that isn't pinned never has a muted tag, as its name or as a companion. A
  subscription starts with no mutes and has at most 100, which only its own `mute` and `unmute`
  change. Muting a tag again changes nothing, and neither command changes a count or another
  subscriber.
- **Counts.** A tag's true numbers of recent and usual posts lie within its bounds. The two ends
  differ by at most the number of tags on all the posts of that time, divided by `--counters`.
- **Periods.** Before a post, a `count` or a command that fills places is run, the counts move on to
  the period that the clock gives, however many ticks were missed. Only the clock moves one.
- **Refusing a post.** A post is accepted just when the check for memory passes. One that's refused
  takes no id, and is neither counted nor forwarded.
- **Delivery.** A new post is queued once for each connected subscriber that follows any of its
  tags, and for nobody else. Nothing else queues a `post` line. A queue is handed to its connection
  whole and in order, unless that connection ends or is replaced first. No post is queued or kept
  twice for a subscription, live or as a lead-in.
- **Falling behind.** A queue never passes `--queue`, with messages counted as above. A subscriber is
  only dropped as too slow when a post or a notice wouldn't fit, and no post is left out before
  then. Its connection is handed all that was queued and nothing later, even if the subscription is
  resumed or ends meanwhile.
- **Notices.** The last `attach`, `update` or `detach` for each topic is true: it says whether you
  follow the topic, whether it's pinned, and which companions it has. Notices stop if you're dropped
  as too slow, though a named subscription still keeps them.
- **Being away.** A named subscription is given every post on its topics, connected or not. It keeps
  its latest lines, as many as fit in `--queue`, and they're the same ones that it would be sent
  live. Leaving and resuming change none of those, and no pin, mute, place or topic.
- **Catching up.** If you resume with the last id that you got, you get exactly the later posts and
  lead-ins, in order, with no `gap`, or else one is missing and you're told `gap`. A catch-up
  has the topics as they stood at its starting point, and every kept line from there on.
- **Names.** A name belongs to one connection at most, and there are at most `--names`. A named
  subscription only ends while it's away. It ends at the first check that's `--keep` or more after
  the broker first found it away, and a resume starts that wait again.
- **Rising.** A topic that isn't pinned only wins a place while it's truly busier than usual. From
  a period's first tick to its end, only such topics and pins hold places. At each tick, a topic's
  companions truly share at least five recent posts with it, and 75% of each one's, or 90% if they
  weren't its companions at the tick before. A topic has the same companions for every subscriber.
  These hold however wide the bounds are.
- **Memory.** There are never more counters, or posts kept for lead-ins, than the limits above.
- **Connections.** A connection gives the broker only its own client's commands. When it ends, its
  subscription ends too, unless that has a name, and no other subscriber is affected.
- **Arithmetic and lookups.** The program's own code can't overflow, index out of range or miss a
  key, short of 2^56 events.

What the proofs leave out:
- **That anything gets a place by rising.** The step that chooses topics is proved to leave no place
  empty while it knows of a riser that's neither muted nor followed. That it's run for all your
  places, at each tick and after `mute` or `unmute`, is only tested. So is finding the risers.
- **That companions are found.** The rules above cover the ones that the broker has found. If it
  misses one for lack of counters, a muted topic can come back under that companion's name.
- **That the room which is kept free is enough.** The sizes behind `error full` are estimates, and
  that the broker stays up with them is only tested.
- **Reading, writing and the clock.** The proofs begin once a command and its tags are parsed, and
  end where lines are handed to a connection. They take the clock's readings as given. That ticks
  come at all, and how soon a post is written or a command is run, is only tested.

These are only tested:
- Against a model that keeps every post, with three subscribers in two areas: that counts are exact
  while there are enough counters, the strength that a tag needs, that risers are found and the
  strongest chosen, who wins a tie, that companions are found, share a place and stay together
  down to 75%, which posts are lead-ins, the order of notices, and the reason for a `detach`, also
  when ticks are missed.
- Against a broker that isn't given one subscriber's mutes: that later ticks and posts give the other
  subscribers the same lines.
- Against a subscriber that stays, with one that's cut off at random: that it's given the same risers
  and lead-ins while it's away, and the order of a catch-up's `attach` lines.
- With every Unicode character: that nothing in a post can break its line in two, and that just the
  six invisible ones are dropped from a name.
- With generated commands and pauses: that a dropped subscriber gets its queue and its goodbye.
  slow/goodbye.stet tries that over real sockets, and isn't part of `stet test --scripts`.
- With generated backlogs, bursts and delays: that a command is run within two seconds and answered in
  order, that a burst takes few writes and drops nobody who keeps up, and that the posts which slow
  ticks hold up don't make a steady tag rise.
- On the built broker, by the scripts in test/: that it stays up when posts use up its memory, keeps
  every name and catches them up, keeps pace with 500 subscribers, and counts truly after a pause.
  slow/memory_advised.stet tries the setting above, and slow/busy.stet counts beside a flood.
- By examples: parsing, which spellings are one tag, the limits on a post's size, that each line is
  run once and answered, how lines are printed, that 96 bytes are enough for a tag or the rest of a
  line, that a connection is woken and writes out all that it's handed, the clock and timeouts,
  racing clients, that a replaced connection is told so and has no more commands run, that a resume
  doesn't wait for it, which refusal comes first, and that a subscription ends in time.

No rule rests on a check at run time.
