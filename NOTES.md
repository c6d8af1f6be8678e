# Notes

## Rules that must always hold
1. I never follow more topics than I have places.
2. A topic that I pinned stays until I unpin it, or my subscription ends, even if it's muted.
3. However busy or paused the broker has been, a tag's true count, over all its spellings, lies within the bounds that I'm given. Periods go by the time since the broker started, and a post or a `count` belongs to the one in which it's read.
4. No post reaches me twice, however many of my tags it carries, and whether it comes live or as a lead-in. Only I can ask for one again, by resuming with an id that isn't the last that I got.
5. While I follow a topic I get every post on it, in order, and no other live posts, or else I'm told `gap` when I resume. I'm only dropped as too slow when my queue would pass `--queue`.
6. A tag that's no busier than usual never takes one of my places by itself, however large it is and however busy the broker is. But a backlog counts when it's read, so a steady tag may rise after the broker was paused, or if its feed starts late.
7. The broker's memory for counting doesn't grow with the number of posts or tags.
8. If I'm dropped as too slow, I get all that was queued, then `bye too-slow`, then the end of the connection, whatever I send, and even if my subscription is resumed or ends meanwhile. I have to keep reading, and finish within five minutes of the broker's writing that line.
9. Tags only become companions when they truly share 90% of each one's recent posts, and no tick leaves them so below 75%.
10. However often I'm cut off, if I resume with the last id that I got, I get just the posts and lead-ins that I'd have had by staying, once each and in order. If any is missing, I'm told `gap`.
11. A named subscription has one connection at most. One that's replaced has no more of its commands run, and `resume` never waits for it.
12. A named subscription never keeps more than `--queue`. Publishers never wait for it, or for any subscriber.
13. A named subscription ends once it's been away for `--keep` at a stretch: never sooner, and at most a sixth of a period later.
14. A muted topic never wins one of my places, however strongly it rises. Only my own pin can give it one.
15. My mutes change no count, and nothing for any other subscriber.
16. However many posts arrive, lack of memory never stops the broker, loses my named subscription or discards a line that it keeps. A post that there's no memory for gets `error full`, changes nothing and takes no id.
17. While posts are being refused, `resume` gets its whole catch-up, and `count` and `forget` work.
18. My next command is run within two seconds of arriving, however far behind I am, unless I've been dropped or replaced. The two seconds don't include a slow tick, during which no command is run. Its notices and reply come after all that was pushed before it, and later commands may wait for that reply.

## Other rules
Lines and spelling:
- A line may end in CR LF. A blank line, or `forget` with anything after it, gets `bye not-a-command`.
- A client that closes its sending side is disconnected, even if it has subscribed, and a last line with no line feed isn't run.
- Areas and names are sent back with their case folded and accents composed, so `Straße` becomes `strasse`, but `İzmir` differs from `izmir`. The six invisible characters are dropped before that, and a tag's 96 bytes are counted after it. The joiners U+200C and U+200D stay.
- An area or a name can't be left empty, or hold a space, a comma, a slash, a control character or a mark that changes the direction of text. A post's text may hold those marks and invisible characters, and they're forwarded as they are.
- Two spellings of a tag on one post count as one tag, but the limit of 16 is on the tags as written.

Posts:
- Post ids count up from 1, and start again when the broker does.
- A post may carry tags of several areas. Its followers see all of those tags, and may include its own publisher.
- A lone post on a quiet broker arrives within 50 ms, and a burst goes out in a few large writes.
- A tag's lead-ins are forgotten once its recent count's lower bound is 0. A lead-in may also be left out if the subscriber has had more than 4096 other posts since it was published.

Places:
- `subscribe`, `pin`, `unpin`, `mute` and `unmute` fill the places at once, by the strengths and companions of the last tick. They pass over a tag that wasn't rising when a period began since then.
- Strengths are compared in whole percent. A topic that's already followed wins a tie, and otherwise the first name does.
- A pin takes the weakest riser's place if none is free. An unpinned topic stays if it's rising strongly enough, and isn't muted.
- A topic has the same companions for every subscriber, however late it came. Two pinned companions still hold two places, since they may part again.
- A companion's companions aren't part of the topic, and two topics may have a companion in common. So a muted tag's companion's companion isn't muted, and may take over the topic.
- A topic that's no longer muted competes like any that I don't follow, so it has lost a followed topic's advantage.
- Muting a pinned tag, pinning a muted one and muting one again all get `ok`, the last even at the limit. `unmute` gets `not-muted` for any tag that I haven't muted, even one in another area.
- After a tick, the next waits for twice as long as that one took, up to ten periods. Missed ticks aren't made up, so a topic can keep its place until the next one, and a slow tick can delay the end of a subscription.

Names:
- Whatever follows the space after PLACES is the name, so an empty one or one with a space gets `bad-name`.
- A subscription can only be named as it starts, so one that has had `forget` can't be named again. Anyone can take the freed name, and `resume` then gives the new subscription.
- The `ok` of a `resume` comes straight after the catch-up. What's pushed while that's being written comes after it, and counts toward the queue.

Connections:
- A command's reply comes before whatever is pushed later. It's still sent if the subscriber is dropped later, but not if the command's own notices overflowed the queue, and it may be missed by a connection that's replaced.
- An MB of `--queue` is 1,048,576 bytes. A connection loses its subscription as soon as its queue overflows. So `--keep` starts then, its commands aren't run or answered, and it never gets `bye replaced`.
- After `bye too-slow` or `bye replaced`, a client keeps its connection until it hangs up or five minutes are over. After any other `bye` the broker waits only a few seconds, so a client that's far behind and still sending may not get it.
- A connection that hasn't subscribed or resumed is closed after 60 seconds of silence, and so is a subscriber that stops in the middle of a line.
- Posts that are still queued for a subscriber may be lost when the broker shuts down.
