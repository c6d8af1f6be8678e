// The latest messages of a named subscription, from which its client is caught up.
import ./outbox { Message, QueueLimit, ids_in, last_word, megabyte, weight }
import ./posts { Tag }
import ./subscription { Topic, topic_named }

pub type Journal {
  pub readonly limit: QueueLimit,
  pub readonly kept: Deque<Message> = Deque(),  // oldest first
  kept_size: Size = 0,
  topics: Map<Tag, Topic> = Map(),  // what was followed just before the oldest kept message
  last_forgotten: Size? = none,     // the id of the last post or lead-in that was forgotten
  pub readonly forgotten: ProofOnly<List<Message>> = proof_only([]),
}
  // It keeps as many of the latest messages as fit, and no more.
  claim @kept_size == @kept.items().sum(weight) and @kept_size <= @limit * 1_048_576
  claim if @forgotten.last() is some(message) { weight(message) + @kept_size > @limit * 1_048_576 }
  claim every method { @limit == old @limit }

  claim @last_forgotten == ids_in(@forgotten).last()
  claim are_last_words(@topics, @forgotten)

// Every message that it has been given, in order.
pub spec fn Journal.history(self) -> [Message] { @forgotten + @kept.items() }

spec fn are_last_words(topics: Map<Tag, Topic>, messages: [Message]) -> Bool {
  (every name, topic in topics { topic.name == name })
    and every name: Tag { topics.get(name) == last_word(messages, name) }
}

pub data CatchUp {
  has_gap: Bool,
  topics: List<Topic>,      // what was followed at the starting point, in order of name
  messages: List<Message>,  // all that came after it
}

// It has the kept messages from the starting point on, and the topics as they stood there.
pub spec fn Journal.calls_for(self, last_id: Int?, catch_up: CatchUp) -> Bool {
  kept = @kept.items()
  start = kept.size - catch_up.messages.size
  start >= 0
    and catch_up.messages == kept[start..]
    and (every name: Tag {
      topic_named(catch_up.topics, name) == last_word(@forgotten + kept[..start], name)
    })
    and if last_id is some(id) and ids_in(kept).has(id) {
      start > 0 and kept[start - 1].post_id() == id and not catch_up.has_gap
    } else {
      start == 0 and catch_up.has_gap == (last_id != ids_in(@forgotten).last())
    }
}

// However many of the posts and lead-ins a client has got, if it gives the last one's id, then it
// gets just the rest of them, or else it's told of a gap.
pub spec fn is_seamless(history: [Message], last_id: Int?, catch_up: CatchUp) -> Bool {
  ids = ids_in(history)
  every count in 0..=ids.size {
    if ids[..count].last() == last_id {
      catch_up.has_gap == (ids_in(catch_up.messages) != ids[count..])
    }
  }
}

pub fn Journal.new(limit: QueueLimit) -> Journal {
  claim result.limit == limit and result.history() == []

  Journal { limit }
}

pub fn Journal.keep(edit self, take message: Message) {
  claim @history() == (old self).history() + [message]

  spec history = @history() + [message]
  @kept_size += message.rough_size()
  @kept.push_back(message)
  while @kept_size > @limit * megabyte {
    invariant @forgotten + @kept.items() == history and @kept_size == @kept.items().sum(weight)
    invariant if @forgotten.last() is some(last) { weight(last) + @kept_size > @limit * 1_048_576 }
    invariant @last_forgotten == ids_in(@forgotten).last() and are_last_words(@topics, @forgotten)

    oldest = @kept.pop_front() else never
    @kept_size -= oldest.rough_size()
    if oldest.post_id() is some(id) { @last_forgotten = id }
    follow(edit @topics, oldest)
    @forgotten = proof_only(@forgotten + [oldest])
  }
}

// `last_id` is that of the last post or lead-in that the client got, if it has had any.
pub fn Journal.catch_up(self, last_id: Int?) -> CatchUp {
  claim @calls_for(last_id, result)

  found = @position_after(last_id)
  start = found else 0
  var topics = copy @topics, messages = List<Message>()
  messages.reserve(@kept.size - start)
  for at, message in @kept {
    invariant are_last_words(topics, @forgotten + @kept.items()[..min(at, start)])
    invariant messages == @kept.items()[min(at, start)..at]

    if at < start { follow(edit topics, message) } else { messages.push(message) }
  }

  CatchUp {
    has_gap: found is none and last_id != @last_forgotten,
    topics: topics.values().sorted_by(topic => topic.name[..]),
    messages,
  }
}

// A lead-in may be older than the posts before it, so the ids aren't in order.
fn Journal.position_after(self, last_id: Int?) -> Size? {
  claim (result is not none) == (last_id is some(id) and ids_in(@kept.items()).has(id))
  claim if result is some(at) { 0 < at <= @kept.size and @kept[at - 1].post_id() == last_id }

  id = try last_id
  for at, message in @kept {
    if message.post_id() == id { return at + 1 }
  }

  none
}

fn follow(edit topics: Map<Tag, Topic>, message: Message) {
  claim every name: Tag {
    topics.get(name)
      == if message is :change(change) and change.subject() == name {
        change.outcome()
      } else {
        (old topics).get(name)
      }
  }

  match message {
    :change(:attached(topic) | :updated(topic)) => topics[topic.name] = topic
    :change(:detached(name, _)) => topics.swap_remove(name)
    :live(_) | :lead_in(_) => {}
  }
}

pub proof fn loses_nothing_unsaid(journal: Journal, last_id: Int?, catch_up: CatchUp) {
  require journal.calls_for(last_id, catch_up)
  require every id: Size { ids_in(journal.history()).count_of(id) <= 1 }
  claim is_seamless(journal.history(), last_id, catch_up)

  kept = journal.kept.items()
  start = kept.size - catch_up.messages.size
  earlier = journal.forgotten + kept[..start]
  ids = ids_in(journal.history())
  prove journal.history() == earlier + catch_up.messages
  prove ids == ids_in(earlier) + ids_in(catch_up.messages)
  prove catch_up.has_gap == (ids_in(earlier).last() != last_id)
  prove every i in 0..ids.size {
    every j in 0..i { ids[i] != ids[j] }
  }
}
