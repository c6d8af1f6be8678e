// What a subscriber has yet to be sent. Every post passes through here, and none does so twice.
import ./journal { Journal }
import ./posts { Post, Tag }
import ./sent_ids { SentIds }
import ./subscription { Change, Topic, topic_size }

// How far a subscriber may fall behind before it's disconnected, in MB.
pub type QueueLimit = Int where 1 <= it <= 64

pub const megabyte = 1 << 20

// How many bytes make a full write. Subscribers share their posts but not their lines, so a long
// queue is printed a piece at a time.
pub const write_size = 64 << 10

// Each case is only a pointer, since queues and journals hold millions of these.
pub type Message = change(Frozen<Change>) | live(Frozen<Post>) | lead_in(Frozen<Post>)

pub fn notice(take change: Change) -> Message { :change(Frozen.of(change)) }

pub fn Message.post_id(self) -> Size? {
  match self {
    :change(_) => none
    :live(post) | :lead_in(post) => post.id
  }
}

// What a message counts for in the backlog: its text, 96 bytes for each tag, and 96 for the rest.
pub spec fn weight(message: Message) -> Int {
  claim result >= 96

  match message {
    :change(:attached(topic) | :updated(topic)) => 96 * (topic.companions.size + 2)
    :change(:detached(_, _)) => 96 * 2
    :live(post) | :lead_in(post) => post.content.text.size + 96 * (post.content.tags.size + 1)
  }
}

pub fn Message.rough_size(self) -> Size {
  match self {
    :change(:attached(topic) | :updated(topic)) => topic_size(topic.companions.size)
    :change(:detached(_, _)) => topic_size(companions: 0)
    :live(post) | :lead_in(post) => post.content.rough_size()
  }
}

// Messages are only queued while the link to the connection is open.
pub type Link = open | overflowed | disconnected

pub type Outbox {
  pub readonly limit: QueueLimit,
  pub readonly waiting: List<Message> = [],
  pub readonly link: Link = :open,
  backlog: Size = 0,
  pub readonly sent: SentIds = SentIds(),
  pub readonly journal: Journal? = none,  // A named subscription has one.

  // What was handed to this connection, after all that was pushed before it resumed.
  pub readonly taken: ProofOnly<List<Message>> = proof_only([]),

  // Every message that was accepted, whether or not a connection was there for it.
  pub readonly pushed: ProofOnly<List<Message>> = proof_only([]),
}
  claim every id: Size {
    ids_in(@pushed).count_of(id) <= if @sent.is_unsent(id) { 0 } else { 1 }
  }

  // The queue and the journal are given the same messages, and the queue may only stop early.
  claim (@taken + @waiting).is_prefix_of(@pushed)
  claim if @link == :open { @taken + @waiting == @pushed }
  claim if @journal is some(journal) { journal.history() == @pushed and journal.limit == @limit }

  claim @backlog == @waiting.sum(weight) and @backlog <= @limit * 1_048_576
  claim every method { @limit == old @limit }

// The ids of the posts and lead-ins among them, in order.
pub spec fn ids_in(messages: [Message]) -> [Int] {
  messages.filter_map(message => Int(try message.post_id()))
}

// The message was put at the end, unless there was really no room for it.
pub spec fn was_offered(before: Outbox, after: Outbox, message: Message) -> Bool {
  has_room = before.waiting.sum(weight) + weight(message) <= before.limit * 1_048_576
  after.taken == before.taken
    and after.limit == before.limit
    and (after.journal is none) == (before.journal is none)
    and (before.is_shut() or after.pushed == before.pushed + [message])
    and if before.link != :open {
      after.link == before.link and after.waiting == before.waiting
    } else if has_room {
      after.link == :open and after.waiting == before.waiting + [message]
    } else {
      after.link == :overflowed and after.waiting == before.waiting
    }
}

// Nothing that was waiting is lost, and what's been added is only notices and lead-ins.
pub spec fn was_only_notified(before: Outbox, after: Outbox) -> Bool {
  after.taken == before.taken
    and after.limit == before.limit
    and (after.journal is none) == (before.journal is none)
    and before.pushed.is_prefix_of(after.pushed)
    and live_count(after.pushed) == live_count(before.pushed)
    and (after.link == :disconnected) == (before.link == :disconnected)
    and before.waiting.is_prefix_of(after.waiting)
    and live_count(after.waiting) == live_count(before.waiting)
    and if before.link != :open {
      after.link == before.link and after.waiting == before.waiting
    }
}

pub spec fn live_count(messages: [Message]) -> Int {
  messages.count(message => message is :live(_))
}

// What a client that has read these messages believes about the topic of this name.
pub spec fn last_word(messages: [Message], name: Str) -> Topic? {
  last = messages.last() else return none
  if last is :change(change) and change.subject() == name { return change.outcome() }
  last_word(messages[..messages.size - 1], name)
}

pub spec fn Outbox.announced(self, name: Str) -> Topic? { last_word(@pushed, name) }

// A message would go nowhere: it can't be queued, and there's no journal to keep it.
pub fn Outbox.is_shut(self) -> Bool {
  claim if @link == :open or @journal is not none { not result }

  @link != :open and @journal is none
}

// It has enough for a write of its own. To wait for more could overflow a subscriber that keeps up.
pub fn Outbox.is_worth_writing(self) -> Bool { @backlog >= write_size }

pub fn Outbox.new(limit: QueueLimit, has_journal: Bool = false) -> Outbox {
  claim result.limit == limit
  claim result.waiting == [] and result.taken == [] and result.link == :open
  claim result.pushed == [] and (result.journal is not none) == has_journal

  Outbox { limit, journal: if has_journal { Journal(limit) } else { none } }
}

// Once it has overflowed it queues nothing more, so what a connection gets has no gaps.
pub fn Outbox.push(edit self, take message: Message) {
  claim if (old self).is_shut() { identical(self, old self) }
  claim if message.post_id() is some(id) and not (old @sent).is_unsent(id) {
    identical(self, old self)
  } else {
    was_offered(old self, self, message)
  }

  claim if message.post_id() is some(id) { @is_shut() or not @sent.is_unsent(id) }
  claim @sent.newest <= max(old @sent.newest, message.post_id() else 0)
  claim every name: Tag {
    @is_shut()
      or @announced(name)
        == if message is :change(change) and change.subject() == name {
          change.outcome()
        } else {
          (old self).announced(name)
        }
  }

  if @is_shut() { return }
  if message.post_id() is some(id) {
    if not @sent.is_unsent(id) { return }
    @sent.add(id)
  }

  @pushed = proof_only(@pushed + [message])
  if edit @journal is some(journal) { journal.keep(message) }
  if @link != :open { return }

  backlog = @backlog + message.rough_size()
  if backlog > @limit * megabyte {
    @link = :overflowed
  } else {
    @backlog = backlog
    @waiting.push(message)
  }
}

// Why a connection has lost its subscription.
pub table Goodbye | code: Str {
  too_slow        | "too-slow"
  replaced        | "replaced"
}

// If it has a goodbye, it's the connection's last.
pub data Batch { messages: List<Message> = [], goodbye: Goodbye? = none }

pub fn Outbox.goodbye(self) -> Goodbye? {
  claim (result == :too_slow) == (@link == :overflowed) and result != :replaced

  if @link == :overflowed { :too_slow } else { none }
}

pub fn Outbox.take_batch(edit self) -> Batch {
  claim result.messages == old @waiting and @taken == old @taken + result.messages
  claim keeps_history(old self, self)
  claim @waiting == [] and result.goodbye == @goodbye() and @link == old @link

  @taken = proof_only(@taken + @waiting)
  @backlog = 0
  Batch { messages: replace(edit @waiting, []), goodbye: @goodbye() }
}

// Only the queue and its link may have changed.
pub spec fn keeps_history(before: Outbox, after: Outbox) -> Bool {
  after.pushed == before.pushed
    and identical(after.journal, before.journal)
    and identical(after.sent, before.sent)
}

// From now on, messages only go to the journal.
pub fn Outbox.disconnect(edit self) {
  claim @link == :disconnected and @waiting == [] and keeps_history(old self, self)

  @link = :disconnected
  @waiting = []
  @backlog = 0
}

// What's left for a connection that loses this outbox. If it was too slow, it's owed its queue.
pub spec fn is_farewell(outbox: Outbox, farewell: Batch?) -> Bool {
  batch = farewell else return outbox.link == :disconnected
  match outbox.link {
    :open => batch.goodbye == :replaced and batch.messages == []
    :overflowed => batch.goodbye == :too_slow and batch.messages == outbox.waiting
    :disconnected => false
  }
}

// Starts an empty queue for a new connection, and returns what's left for the old one.
pub fn Outbox.reopen(edit self) -> Batch? {
  claim @link == :open and @waiting == [] and keeps_history(old self, self)
  claim is_farewell(old self, result)

  farewell: Batch? = match @link {
    :open => Batch { goodbye: :replaced }
    :overflowed => @take_batch()
    :disconnected => none
  }

  @taken = @pushed
  @link = :open
  @waiting = []
  @backlog = 0
  farewell
}

pub fn Outbox.drop_journal(edit self) { @journal = none }
