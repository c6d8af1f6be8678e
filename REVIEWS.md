# Reviews

## 2027-01-09, at e6b4570
Two bugs, both when memory is short. I found no wrong count, repeated post or displaced pin.

Tried on the built broker, over real sockets:
- The ticket's first two cases, mutes with pins and companions, and a mute during a flood.
- 70 seconds of random posts, while eight subscribers muted and pinned at once and another resumed
  1547 times. It got the same 3200 posts and lead-ins as one that stayed.
- Unicode tags in each case and normal form, the longest lines, odd numbers, half a line, a
  half-closed feed, 50 feeds at once, a shutdown and a restart.
- A full catch-up at `--queue 64`, `--counters 100000`, too few counters, and too little memory.
  `STET_MEMORY` sets the broker's memory below, as it does in test/run.stet.

### Bugs
**1. One post can end the whole broker, and every named subscription with it.**
- Input: `STET_MEMORY=256M` and the default options. For N from 0 to 99, a client sends
  `subscribe a 1 nN` and `pin a/x`, and hangs up. A feed sends `publish a/x` 40,000 times, 100 at a
  time, and reads its replies.
- Right answer: the feed is cut off, and the subscriptions can still be resumed. They don't fit, but
  README.md says of that case, "If it runs short, it ends publishers' connections", and that
  subscriptions hold their memory until they end. Rule 13 says that none ends before `--keep`.
- What it did: the feed's last reply was `ok 32700`, and the broker exited with code 102 and
  `stopped: Memory: a method or an atomic block used more memory than the process's limit`. Every
  name, pin, mute and kept post was lost, and a subscriber in another area was cut off with no `bye`.
  That happened in all three runs.
- It also exited with `STET_MEMORY=2G --names 1500`, 1500 such subscriptions and 200 bytes of text,
  after `ok 16319`. With 2G, `--names 1000`, 1000 subscriptions and no text, it stayed up after
  `ok 16300`, but a new connection had no reply in 11 minutes. In a second such run, a `resume` had
  none either, and a connected subscriber that sent `count` was reset.

**2. With the memory that README.md advises, posts stop and subscribers can't catch up.**
- Input: `STET_MEMORY=1G` and the default options. For N from 0 to 99, a client sends
  `subscribe a 1 nN` and `pin a/xN`, and hangs up. A feed sends `publish a/xN y` for each N in turn,
  5,000,000 times in all. Then a client sends `resume n0 0`.
- Right answer: every post gets `ok`, and the resume gets its catch-up, as they do with 1280M.
  README.md says, "Allow about 1 GB for 100 full named subscriptions", and lists this very load at
  943 MB. Even when memory is short, it says only that publishers are cut off.
- What it did: the feed was reset after `ok 3682100`, with the broker at 861 MB. A minute later,
  `publish b/new hi` was still reset, and so were `resume n0 0`, `resume n1 0` and `resume n2 0`,
  without a line. So those subscribers can neither read their posts nor free the memory by `forget`,
  and `--keep` is 72 hours. A resume with its subscription's newest id did work, but a client that
  was away doesn't know that id.

### For the owner to decide
README.md or NOTES.md allows each of these, but they could hurt a user.

1. **Should a subscriber be able to mute a flood that's faster than its link?** A giveaway ran at
   1000 posts a second, of 1000 bytes each. A subscriber that read 500 a second, without a pause,
   sent `mute` 10 seconds in. It was never run, and `bye too-slow` came 22 seconds later. Coming back
   doesn't help: `resume ann ID` with `mute a/spam` straight after it got the catch-up, a full queue
   and `bye too-slow`, twice running, even at 800 a second. The mute wasn't run either time.
2. **Should a mute hold when the counters for pairs run out?** Ann muted `a/giveaway`, with one
   place. One period had 30 posts on `a/giveaway,a/win` and 12 on `a/sale`, shuffled among five-tag
   posts on 3000 tags of another area. With 100,000 of those, and in one of two runs with 50,000, she
   got `attach a/win rising` and not the sale. `count` was exact for both tags, so it gives no hint
   that `--counters` is too low.
3. **Should a muted tag's companion come back inside another topic?** Ann muted `c/giveaway`, with
   one place. The feed sent 80 posts on `c/giveaway,c/win,c/free`, 10 on `c/giveaway,c/win`, 10 on
   `c/win,c/free` and 20 on `c/sale`. She got `attach c/free rising c/win`, which follows every one
   of the giveaway's posts, and no sale. A tag that's only ever posted with the giveaway, on 88 of
   its 100 posts, took the place too. She can mute those as well.
