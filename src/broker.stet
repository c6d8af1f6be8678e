// The state that all connections share. It reads no clock and touches no socket.
import ./posts { Content }

pub shared port Hub = Broker { publish }

pub type Broker { post_count: Size = 0 }

pub fn Broker.new() -> Broker { Broker {} }

// Returns the post's id. Ids count up from 1.
pub fn Broker.publish(edit self, take _content: Content) -> Size {
  @post_count += 1
  @post_count
}
