// What each command asks of the broker, and what its reply is. Nothing here touches a socket.
import ./broker { Hub }
import ./journal { CatchUp }
import ./protocol { Command }
import ./refusal { Refusal }
import ./subscriber { ClientId }

pub type Reply = line(Text) | catch_up(Frozen<CatchUp>) | not_a_command

pub fn dispatch(id: ClientId, take command: Command) -> Reply {
  // The broker is given the command once, just as it was parsed. A post also needs room.
  claim Hub.publish.calls.size == Int(command is :publish(_) and succeeds)
  claim if fails and command is :publish(_) {
    fails :full and Hub.reserve_room_for_post returned false
  }

  claim before Hub.publish(_) { last Hub.reserve_room_for_post() returned true }
  claim Hub.request.calls.size == Int(command is :request(_))
  claim Hub.subscribe_as.calls.size == Int(command is :subscribe_as(_, _, _))
  claim Hub.resume.calls.size == Int(command is :resume(_, _))
  claim Hub.forget.calls.size == Int(command is :forget)
  claim before Hub.publish(content) { command == :publish(content) }
  claim before Hub.request(_, request) { command == :request(request) }
  claim before Hub.subscribe_as(own, area, places, name) {
    own == id and command == :subscribe_as(area, places, name)
  }

  claim before Hub.resume(own, name, last_id) { own == id and command == :resume(name, last_id) }
  claim before Hub.forget(own) { own == id }
  claim before Hub.counts(tag) { command is :count(asked) and tag == asked }

  // It belongs to the period in which it's read, however late the ticks are.
  claim before Hub.set_time(time) { last Clock.monotonic() returned now and time == now }
  claim before Hub.publish(_) { Hub.set_time called }
  claim before Hub.counts(_) { Hub.set_time called }
  claim before Hub.request(_, _) { Hub.set_time called }
  claim before Hub.subscribe_as(_, _, _, _) { Hub.set_time called }

  Hub.set_time(Clock.monotonic())
  match take command {
    :publish(content) => {
      if not Hub.reserve_room_for_post() { fail Refusal.full }
      return :line("ok {Hub.publish(content)}")
    }
    :count(tag) => return :line("ok {protocol.format_counts(Hub.counts(tag))}")
    :request(request) => Hub.request(id, request)
    :subscribe_as(area, places, name) => Hub.subscribe_as(id, area, places, name)
    :resume(name, last_id) => return :catch_up(Hub.resume(id, name, last_id))
    :forget => Hub.forget(id)
  }

  :line("ok")
}
