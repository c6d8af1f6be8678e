// What a subscriber has yet to be sent. Every post passes through here, and none does so twice.
import ./posts { Post }
import ./sent_ids { SentIds }
import ./subscription { Change }

// A subscriber that falls further behind than about this many bytes is disconnected.
pub const max_backlog = 1 << 20
const change_size = 1024

pub type Message = change(Change) | live(Frozen<Post>) | lead_in(Frozen<Post>)

pub fn Message.post_id(self) -> Size? {
  match self {
    :change(_) => none
    :live(post) | :lead_in(post) => post.id
  }
}

fn Message.rough_size(self) -> Size {
  match self {
    :change(_) => change_size
    :live(post) | :lead_in(post) => post.content.rough_size()
  }
}

pub type Outbox {
  pub readonly waiting: List<Message> = [],
  pub readonly has_overflowed: Bool = false,
  backlog: Size = 0,
  sent: SentIds = SentIds(),
  pub readonly taken: ProofOnly<List<Message>> = proof_only([]),
}
  claim every id: Size {
    copies(@taken, id) + copies(@waiting, id) <= if @sent.is_unsent(id) { 0 } else { 1 }
  }

spec fn copies(messages: [Message], id: Int) -> Int {
  messages.count(message => match message {
    :change(_) => false
    :live(post) | :lead_in(post) => post.id == id
  })
}

pub fn Outbox.new() -> Outbox { Outbox {} }

// Once it has overflowed it accepts nothing more, so what a subscriber gets has no gaps.
pub fn Outbox.push(edit self, take message: Message) {
  claim @taken == old @taken
  claim if old @has_overflowed { identical(self, old self) }

  if @has_overflowed { return }
  if message.post_id() is some(id) {
    if not @sent.is_unsent(id) { return }
    @sent.add(id)
  }

  backlog = @backlog + message.rough_size()
  if backlog > max_backlog {
    @has_overflowed = true
  } else {
    @backlog = backlog
    @waiting.push(message)
  }
}

pub data Batch { messages: List<Message> = [], is_last: Bool = false }

pub fn Outbox.take_batch(edit self) -> Batch {
  claim result.messages == old @waiting and @taken == old @taken + result.messages

  @taken = proof_only(@taken + @waiting)
  @backlog = 0
  Batch { messages: replace(edit @waiting, []), is_last: @has_overflowed }
}
