# Notes

## Open questions
- **Who may see a client's area?** SPEC.md has no sign-in, so there is none: anyone who can reach the port may publish, count and subscribe in any area. A post with tags of two areas also shows each area's followers the other's tags.
- **Should anything outlast a connection or a restart?** Nothing does. Places and pins end with their connection, and counts are lost when the broker stops.
- **Is an hour long enough for a "usual" rate?** A tag that wakes up every morning rises every morning.
- **Should a post count at the time when it was written?** It counts when the broker reads it, and silence counts as a rate of zero. So a steady tag rose when its feed began ten periods after the broker, and kept its place for 31 periods. One also rose on the backlog after the broker was paused for eight periods. The alternative is a time in `publish`.
- **Should one busy client be able to blur another's topics?** With the default counters, 20,000 posts a period in one area, each with five of 3000 tags, hid the companions of a 30-post campaign in another, so its three tags took three places. With 20,000 tags the campaign didn't rise at all. `--counters 50000` cured both. The alternatives are a larger default, or counters for each area.
- **Should a burst slow the publisher, or drop the subscriber?** It drops the subscriber. One batch of 2000 posts of 1 KB dropped one that was reading at about 100 Mbit/s. The alternatives are a longer queue, or making publishers wait.
- **May a publisher ignore its replies?** It may not. Of 200,000 posts that were sent without reading, about 49,000 were published, and the connection was reset a minute later. The alternative is a `publish` with no reply.
- **Should companions stay together once they've merged?** They part as soon as they share less than 90%, so a pair at about 90% merged 11 times in 16 periods. The alternative is a lower threshold for parting.
- **Are tags that look alike the same tag?** Only case and the way that an accent is typed are ignored. A heart with and without its emoji selector makes two tags, as do a word with and without a zero-width space, and `İzmir` and `izmir`.

## Rules that must always hold
1. I never follow more topics than I have places.
2. A topic that I pinned stays until I unpin it.
3. A tag's true count always lies within the bounds that I'm given.
4. No post reaches me twice, however many of my tags it carries, and whether it comes live or as a lead-in.
5. While I follow a topic I get every post on it, or I'm disconnected. I get no other live posts.
6. A tag that's no busier than usual never takes one of my places by itself, however large it is.
7. The broker's memory for counting doesn't grow with the number of posts or tags.
8. If I'm dropped as too slow, I get all that was queued, then `bye too-slow`, then the end of the connection, whatever I send. I have to keep reading, and finish within five minutes of the broker's writing that line.

## Other rules
- A command's reply comes after the notices that it caused, and after every post that was forwarded before it.
- Post ids count up from 1, and start again when the broker does. A subscriber gets its own posts too.
- A post may carry tags of several areas, and its followers see all of those tags.
- Areas and names are sent back with their case folded and accents composed, so `Straße` becomes `strasse`, and a tag's 96 bytes are counted after that. They can't hold a space, a comma, a slash, a control character or a mark that changes the direction of text.
- A post's text may hold marks that change the direction of text, and they're forwarded as they are.
- `subscribe`, `pin` and `unpin` fill the places at once, by the strengths and companions that were last worked out.
- Strengths are compared in whole percent. A topic that's already followed wins a tie, and otherwise the first name does.
- A pin takes the weakest riser's place if none is free. An unpinned topic stays if it's rising strongly enough.
- Two pinned tags hold two places even while they're companions, since they may part again.
- A companion's companions aren't part of the topic, and two topics may have a companion in common.
- A tag's lead-ins are forgotten once its recent count's lower bound is 0. A lead-in may also be left out if the subscriber has had more than 4096 other posts since it was published.
- A subscriber that falls about 1 MB behind, with each post or notice counted as its text plus 96 bytes a tag and 96 more, is dropped as too slow. Its commands aren't run or answered from then on, and it keeps its connection until it hangs up or its five minutes are over.
- A client that reads nothing for 60 seconds while it's being written to is dropped without a word.
- After any `bye` but `too-slow`, the broker waits only a few seconds, so a client that's far behind and still sending may not get it.
- A connection that hasn't subscribed is closed after 60 seconds of silence, and so is a subscriber that stops in the middle of a line.
- A blank line gets `bye not-a-command`. A client that closes its sending side is disconnected, even if it has subscribed, and a last line with no line feed isn't run.
- Posts that are still queued for a subscriber may be lost when the broker shuts down.
- A connection whose first line looks like an HTTP request is closed without a reply, even `publish a/x HTTP/1.1`.
