# Reviews
The bugs in both of these have since been fixed, and the owner has settled their questions.

## 2027-01-09, at e6b4570
Two bugs, both when memory is short. I found no wrong count, repeated post or displaced pin.

Tried on the built broker, over real sockets:
- The ticket's first two cases, mutes with pins and companions, and a mute during a flood.
- 70 seconds of random posts, while eight subscribers muted and pinned at once and another resumed
  1547 times. It got the same 3200 posts and lead-ins as one that stayed.
- Unicode tags in each case and normal form, the longest lines, odd numbers, half a line, a
  half-closed feed, 50 feeds at once, a shutdown and a restart.
- A full catch-up at `--queue 64`, `--counters 100000`, too few counters, and too little memory.
  `STET_MEMORY` sets the broker's memory below, as it does in test/run.stet.

### Bugs
**1. One post can end the whole broker, and every named subscription with it.**
- Input: `STET_MEMORY=256M` and the default options. For N from 0 to 99, a client sends
  `subscribe a 1 nN` and `pin a/x`, and hangs up. A feed sends `publish a/x` 40,000 times, 100 at a
  time, and reads its replies.
- Right answer: the feed is cut off, and the subscriptions can still be resumed. They don't fit, but
  README.md says of that case, "If it runs short, it ends publishers' connections", and that
  subscriptions hold their memory until they end. Rule 13 says that none ends before `--keep`.
- What it did: the feed's last reply was `ok 32700`, and the broker exited with code 102 and
  `stopped: Memory: a method or an atomic block used more memory than the process's limit`. Every
  name, pin, mute and kept post was lost, and a subscriber in another area was cut off with no `bye`.
  That happened in all three runs.
- It also exited with `STET_MEMORY=2G --names 1500`, 1500 such subscriptions and 200 bytes of text,
  after `ok 16319`. With 2G, `--names 1000`, 1000 subscriptions and no text, it stayed up after
  `ok 16300`, but a new connection had no reply in 11 minutes. In a second such run, a `resume` had
  none either, and a connected subscriber that sent `count` was reset.

**2. With the memory that README.md advises, posts stop and subscribers can't catch up.**
- Input: `STET_MEMORY=1G` and the default options. For N from 0 to 99, a client sends
  `subscribe a 1 nN` and `pin a/xN`, and hangs up. A feed sends `publish a/xN y` for each N in turn,
  5,000,000 times in all. Then a client sends `resume n0 0`.
- Right answer: every post gets `ok`, and the resume gets its catch-up, as they do with 1280M.
  README.md says, "Allow about 1 GB for 100 full named subscriptions", and lists this very load at
  943 MB. Even when memory is short, it says only that publishers are cut off.
- What it did: the feed was reset after `ok 3682100`, with the broker at 861 MB. A minute later,
  `publish b/new hi` was still reset, and so were `resume n0 0`, `resume n1 0` and `resume n2 0`,
  without a line. So those subscribers can neither read their posts nor free the memory by `forget`,
  and `--keep` is 72 hours. A resume with its subscription's newest id did work, but a client that
  was away doesn't know that id.

### For the owner to decide
README.md or NOTES.md allows each of these, but they could hurt a user.

1. **Should a subscriber be able to mute a flood that's faster than its link?** A giveaway ran at
   1000 posts a second, of 1000 bytes each. A subscriber that read 500 a second, without a pause,
   sent `mute` 10 seconds in. It was never run, and `bye too-slow` came 22 seconds later. Coming back
   doesn't help: `resume ann ID` with `mute a/spam` straight after it got the catch-up, a full queue
   and `bye too-slow`, twice running, even at 800 a second. The mute wasn't run either time.
2. **Should a mute hold when the counters for pairs run out?** Ann muted `a/giveaway`, with one
   place. One period had 30 posts on `a/giveaway,a/win` and 12 on `a/sale`, shuffled among five-tag
   posts on 3000 tags of another area. With 100,000 of those, and in one of two runs with 50,000, she
   got `attach a/win rising` and not the sale. `count` was exact for both tags, so it gives no hint
   that `--counters` is too low.
3. **Should a muted tag's companion come back inside another topic?** Ann muted `c/giveaway`, with
   one place. The feed sent 80 posts on `c/giveaway,c/win,c/free`, 10 on `c/giveaway,c/win`, 10 on
   `c/win,c/free` and 20 on `c/sale`. She got `attach c/free rising c/win`, which follows every one
   of the giveaway's posts, and no sale. A tag that's only ever posted with the giveaway, on 88 of
   its 100 posts, took the place too. She can mute those as well.

## 2027-01-09, at 912b677
Two more bugs, both when the broker is busy, with memory to spare. The code is as it was for the
review above, so its bugs and questions still stand. The times are from a machine with four cores.

Tried on the built broker, over real sockets:
- Batches for 1 to 2000 subscribers that read as the posts arrive, from 1 to 1000 feeds.
- A steady tag's `count` against the wall clock, while the ticks had more and more to do.
- Steady random tags on a new broker, a broker paused for 3 to 70 seconds, and an id from before a
  restart. After a pause of 8 or more a steady tag rose, as NOTES.md says of a backlog.
- These found nothing: 38,000 spellings against Python's case folding, and each tag sent back as it
  was given out; a command sent a byte at a time, or during a flood; a half-closed `resume`; and
  60,000 names that were taken, resumed and ended, for a leak.

### Bugs
**1. With 500 subscribers that keep up, a feed gets about 300 posts a second, and a batch takes minutes.**
- Input: the default options. 500 clients send `subscribe a 1` and `pin a/x`, and read everything as
  it arrives. One feed sends `publish a/x` 30,000 times in one batch, and reads its replies.
- Right answer: a few seconds. The same posts reached the same 500 readers in 8 seconds when they
  were split over 100 feeds. README.md says, "Publishers never wait for a subscriber", and its only
  rate for 500 subscribers is over 100,000 posts a second. An earlier ticket asks that the default
  "serve 500 subscribers that keep up", and says that feeds deliver in batches.
- What it did: the feed's last reply came after 111 seconds, and after 94 in a second run. Nothing
  was lost. 10,000 five-tag posts of 200 bytes took 35 seconds, and 201 with 2000 subscribers. They
  took under 4 when the 500 didn't read, which is how test/run.stet tries it.
- It delays other clients too, just as a tag takes off. The feed sent 1000 posts a second on `a/x`
  for 30 seconds, and then one on `b/sale`. Bob, who had pinned `b/sale`, got it 61 seconds late. It
  was 10 seconds late with 200 followers of `a/x`, and on time with 100.

**2. Under load, `count` gives exact but wrong bounds, and a steady tag takes a place.**
- Input: `--period 1s --counters 100000`. Ann sends `subscribe s 1`, and one feed sends
  `publish s/steady` every 10 ms throughout. From second 10 to second 40, another feed sends 20,000
  posts a second, each with five tags drawn at random from `a/t0` to `a/t2999`. A third client sends
  `count s/steady` in the middle of each period.
- Right answer: about `recent 450 450` each time, and no line for Ann. The recent periods are the
  last four and a half seconds, and by rules 3 and 6 the true count lies within the bounds, and a tag
  that's no busier than usual takes no place. This isn't a backlog: by the times of the steady
  feed's replies, the broker had read about 400 to 500 of its posts in each such stretch.
- What it did: Ann got `attach s/steady rising` at second 21, and it held her place until second 52.
  `count` climbed to `ok recent 2808 2808 usual 1831 1831`, and fell to `recent 62 62` once the load
  had passed. A second run also attached it, and gave from 85 to 1524.
- Many subscriptions do it too, with the default counters and README.md's `--period 10s`. I used
  `--names 10000 --queue 1`, a steady post every 100 ms, and 10,000 subscriptions
  `subscribe a 32 nN` that were away. From second 80, each period had six posts on each of 32 sets of
  16 tags in area `a`. Ann got `attach s/steady rising` at second 182, and `count` later gave
  `recent 1186 1186` for 439 posts.
- The counts stayed right at `--period 1s` with the default counters and 5000 such posts a second.
  I didn't try the default `--period 1m`.

### For the owner to decide
README.md or NOTES.md allows each of these, but they could hurt a user.

1. **Should an id from before a restart get `gap`?** Ann's last post was 50, and the broker was
   restarted. `resume ann 50` got `error no-such-name`, so she subscribed as `ann` and pinned `a/x`
   again, and hung up before any post came. The feed sent 100 posts. `resume ann 50`, still the last
   id that she got, gave posts 51 to 100 and no `gap`, so she lost 50 without being told. She should
   have sent 0, but README.md doesn't say to start again from 0 with a new subscription.
2. **Should a new broker wait for more than one period of "usual"?** 2000 tags were posted at random,
   each at a steady 2.5 a period, and Ann had three places. In each of five runs, one of them was
   attached as soon as the five periods were over, and 8 to 14 were in all. A real riser with 20
   posts still got a place, but every restart announces tags that aren't taking off.
3. **Should a first post whose text is `HTTP/2` be dropped without a word?** `publish a/x HTTP/2` as a
   connection's first line closes it with no reply. A feed that connects for each post, and retries,
   can never get that one through.
