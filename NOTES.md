# Notes

## Open questions
- **Who may see a client's area?** SPEC.md has no sign-in, so there is none: anyone who can reach the port may publish, count and subscribe in any area.
- **Should anything outlast a connection or a restart?** Nothing does. Places and pins end with their connection, and counts are lost when the broker stops.
- **Is an hour long enough for a "usual" rate?** A tag that wakes up every morning rises every morning.

## Rules that must always hold
1. I never follow more topics than I have places.
2. A topic that I pinned stays until I unpin it.
3. A tag's true count always lies within the bounds that I'm given.
4. No post reaches me twice, however many of my tags it carries, and whether it comes live or as a lead-in.
5. While I follow a topic I get every post on it, or I'm disconnected. I get no other live posts.
6. A tag that's no busier than usual never takes one of my places by itself, however large it is.
7. The broker's memory for counting doesn't grow with the number of posts or tags.
