// The latest messages of a named subscription, from which its client is caught up.
import ./outbox { Message, QueueLimit, megabyte }
import ./posts { Tag }
import ./subscription { Topic }

pub type Journal {
  pub readonly limit: QueueLimit,
  pub readonly kept: Deque<Message> = Deque(),  // oldest first
  kept_size: Size = 0,
  topics: Map<Tag, Topic> = Map(),  // what was followed just before the oldest kept message
  last_forgotten: Size? = none,     // the id of the last post or lead-in that was forgotten
}

pub data CatchUp {
  has_gap: Bool,
  topics: List<Topic>,      // what was followed at the starting point, in order of name
  messages: List<Message>,  // all that came after it
}

pub fn Journal.new(limit: QueueLimit) -> Journal { Journal { limit } }

pub fn Journal.keep(edit self, take message: Message) {
  @kept_size += message.rough_size()
  @kept.push_back(message)
  while @kept_size > @limit * megabyte {
    oldest = @kept.pop_front() else panic("the size is that of the kept messages")
    @kept_size -= oldest.rough_size()
    if oldest.post_id() is some(id) { @last_forgotten = id }
    follow(edit @topics, oldest)
  }
}

// `last_id` is that of the last post or lead-in that the client got, if it has had any.
pub fn Journal.catch_up(self, last_id: Int?) -> CatchUp {
  found = @position_after(last_id)
  start = found else 0
  var topics = copy @topics, messages = List<Message>()
  for at, message in @kept {
    if at < start { follow(edit topics, message) } else { messages.push(message) }
  }

  CatchUp {
    has_gap: found is none and last_id != @last_forgotten,
    topics: topics.values().sorted_by(topic => topic.name[..]),
    messages,
  }
}

// A lead-in may be older than the posts before it, so the ids aren't in order.
fn Journal.position_after(self, last_id: Int?) -> Size? {
  id = try last_id
  for at, message in @kept {
    if message.post_id() == id { return at + 1 }
  }

  none
}

fn follow(edit topics: Map<Tag, Topic>, message: Message) {
  match message {
    :change(:attached(topic) | :updated(topic)) => topics[topic.name] = topic
    :change(:detached(name, _)) => topics.swap_remove(name)
    :live(_) | :lead_in(_) => {}
  }
}
