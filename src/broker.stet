// The state that all connections share. It reads no clock and touches no socket.
import ./activity { Activity, Counts }
import ./posts { Content }
import ./tally { Capacity }

pub shared port Hub = Broker { publish, counts, tick }

pub type Broker { activity: Activity, post_count: Size = 0 }

pub fn Broker.new(counters: Capacity) -> Broker { Broker { activity: Activity(counters) } }

// Returns the post's id. Ids count up from 1.
pub fn Broker.publish(edit self, take content: Content) -> Size {
  @activity.record(content)
  @post_count += 1
  @post_count
}

pub fn Broker.counts(self, tag: Str) -> Counts { @activity.counts(tag) }

pub fn Broker.tick(edit self) { @activity.tick() }
