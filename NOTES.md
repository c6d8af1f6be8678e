# Notes

## Open questions
- **Who may see a client's area?** SPEC.md has no sign-in, so there is none: anyone who can reach the port may publish, count and subscribe in any area.
- **Should anything outlast a connection or a restart?** Nothing does. Places and pins end with their connection, and counts are lost when the broker stops.
- **Is an hour long enough for a "usual" rate?** A tag that wakes up every morning rises every morning.

## Rules that must always hold
1. I never follow more topics than I have places.
2. A topic that I pinned stays until I unpin it.
3. A tag's true count always lies within the bounds that I'm given.
4. No post reaches me twice, however many of my tags it carries, and whether it comes live or as a lead-in.
5. While I follow a topic I get every post on it, or I'm disconnected. I get no other live posts.
6. A tag that's no busier than usual never takes one of my places by itself, however large it is.
7. The broker's memory for counting doesn't grow with the number of posts or tags.

## Other rules
- A command's reply comes after the notices that it caused, and after every post that was forwarded before it.
- Post ids count up from 1, and start again when the broker does. A subscriber gets its own posts too.
- A post may carry tags of several areas, and its followers see all of those tags.
- Areas and names are sent back in lower case, with accents composed. They can't hold a space, a comma, a slash, a control character or a mark that changes the direction of text.
- `subscribe`, `pin` and `unpin` fill the places at once, by the strengths and companions that were last worked out.
- Strengths are compared in whole percent. A topic that's already followed wins a tie, and otherwise the first name does.
- A pin takes the weakest riser's place if none is free. An unpinned topic stays if it's rising strongly enough.
- Two pinned tags hold two places even while they're companions, since they may part again.
- A companion's companions aren't part of the topic, and two topics may have a companion in common.
- A tag's lead-ins are forgotten once its recent count's lower bound is 0. A lead-in may also be left out if the subscriber has had more than 4096 other posts since it was published.
- A subscriber that falls about 1 MB behind, with each post or notice counted as its text plus 96 bytes a tag and 96 more, gets what was queued, with no gaps, and then `bye too-slow`. One that reads nothing for 60 seconds while it's being written to is dropped without a word.
- A connection that hasn't subscribed is closed after 60 seconds of silence.
- Posts that are still queued for a subscriber may be lost when the broker shuts down.
- A connection whose first line looks like an HTTP request is closed without a reply, even `publish a/x HTTP/1.1`.
