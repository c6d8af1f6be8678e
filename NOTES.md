# Notes

## Open questions
- **How slowly may a dropped subscriber "keep reading"?** TCP reports progress in large steps, so the broker can't tell a very slow reader from one that has stopped, and drops either without a word after 60 seconds. Readers at 32 and 64 kbit/s got their goodbye, and ones at 8 and 16 didn't. The alternative is to wait longer, and hold stalled subscribers' queues for that long.

## Rules that must always hold
1. I never follow more topics than I have places.
2. A topic that I pinned stays until I unpin it.
3. A tag's true count, over all its spellings, always lies within the bounds that I'm given.
4. No post reaches me twice, however many of my tags it carries, and whether it comes live or as a lead-in.
5. While I follow a topic I get every post on it, in order, and no other live posts. I'm only dropped as too slow when my queue would pass `--queue`.
6. A tag that's no busier than usual never takes one of my places by itself, however large it is.
7. The broker's memory for counting doesn't grow with the number of posts or tags.
8. If I'm dropped as too slow, I get all that was queued, then `bye too-slow`, then the end of the connection, whatever I send. I have to keep reading, and finish within five minutes of the broker's writing that line.
9. Tags only become companions when they truly share 90% of each one's recent posts, and no tick leaves them so below 75%.

## Other rules
- There's no sign-in: anyone who can reach the port may publish, count and subscribe in any area.
- Nothing outlasts a connection or a restart. Places and pins end with their connection, and counts with the broker.
- "Usual" is the 55 periods before the recent ones, so a tag that wakes up every morning rises every morning.
- A post counts when the broker reads it, so a steady tag can rise if its feed starts late or a backlog lands.
- Areas share the counters, so one busy client can hide another's risers and companions. A busy broker is given more `--counters`.
- A publisher must read its replies. It never waits for a subscriber.
- A command's reply comes after the notices that it caused, and after every post that was forwarded before it.
- Post ids count up from 1, and start again when the broker does. A subscriber gets its own posts too.
- A post may carry tags of several areas, and its followers see all of those tags.
- Areas and names are sent back with their case folded and accents composed, so `Straße` becomes `strasse`, and a tag's 96 bytes are counted after that. They can't hold a space, a comma, a slash, a control character or a mark that changes the direction of text.
- U+00AD, U+200B, U+2060, U+FE0E, U+FE0F and U+FEFF are dropped from areas and names before any of that, and one that's left empty is refused. The joiners U+200C and U+200D stay, and `İzmir` differs from `izmir`.
- Two spellings of a tag on one post count as one tag, but the limit of 16 is on the tags as written.
- A post's text may hold invisible characters, and marks that change the direction of text, and they're forwarded as they are.
- `subscribe`, `pin` and `unpin` fill the places at once, by the strengths and companions that were last worked out.
- Strengths are compared in whole percent. A topic that's already followed wins a tie, and otherwise the first name does.
- A pin takes the weakest riser's place if none is free. An unpinned topic stays if it's rising strongly enough.
- Tags that were companions at the last tick stay so while they share at least five recent posts, and those are at least 75% of each one's. Once parted, they need 90% again. That's the same for every subscriber, however late it came.
- Two pinned tags hold two places even while they're companions, since they may part again.
- A companion's companions aren't part of the topic, and two topics may have a companion in common.
- A tag's lead-ins are forgotten once its recent count's lower bound is 0. A lead-in may also be left out if the subscriber has had more than 4096 other posts since it was published.
- `--queue` is a whole number of MB from 1 to 64, and 8 by default, where an MB is 1,048,576 bytes. Each post or notice counts as its text plus 96 bytes a tag and 96 more.
- Once a subscriber is dropped as too slow, its commands aren't run or answered. It keeps its connection until it hangs up or its five minutes are over.
- A client that reads nothing for 60 seconds while it's being written to is dropped without a word.
- After any `bye` but `too-slow`, the broker waits only a few seconds, so a client that's far behind and still sending may not get it.
- A connection that hasn't subscribed is closed after 60 seconds of silence, and so is a subscriber that stops in the middle of a line.
- A blank line gets `bye not-a-command`. A client that closes its sending side is disconnected, even if it has subscribed, and a last line with no line feed isn't run.
- Posts that are still queued for a subscriber may be lost when the broker shuts down.
- A connection whose first line looks like an HTTP request is closed without a reply, even `publish a/x HTTP/1.1`.
