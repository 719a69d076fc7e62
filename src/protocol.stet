// What the nodes say to each other. Any message may be lost, repeated or delayed.
//
// A move goes once around the three nodes that it concerns:
//
//   controller  -- reserve  -->  destination, which sets room aside
//   destination -- reserved -->  source, which takes the customer offline, or cancels
//   source      -- transfer -->  destination, which converts the customer's data
//   destination -- verdict  -->  source, which frees the room, or brings the customer back
//   source      -- settled  -->  controller
//
// The destination alone decides whether a move succeeded, and never changes its verdict.
import ./calendar { Minute }
import ./campaign { CustomerId, ServerId, VersionId }

// A node that's waiting for an answer asks again this often.
pub const retry_minutes = 5

// `number` tells one attempt from the next. `version` is what the destination has to be running.
pub data Move {
  number: Int,
  customer: CustomerId,
  from: ServerId,
  to: ServerId,
  version: VersionId,
}

// Later orders have larger numbers.
pub data Reinstall { number: Int, server: ServerId, version: VersionId }

pub type Failure = refused | canceled | out_of_time | conversion_failed | crashed
pub type Verdict = arrived | failed(Failure)

pub type Message =
  | reserve(Move)
  | reserved(Move)
  | transfer(Move, deadline: Minute)
  | cancel(Move)
  | verdict(Move, Verdict)
  | settled(Move, Verdict)
  | reinstall(Reinstall)
  | reinstall_ended(Reinstall, running: VersionId?)  // It may have been refused, or have failed.

pub type Node = controller | server(ServerId)

pub fn Message.recipient(self) -> Node {
  match self {
    :reserve(move) | :transfer(move, _) | :cancel(move) => :server(move.to)
    :reserved(move) | :verdict(move, _) => :server(move.from)
    :reinstall(order) => :server(order.server)
    :settled(_, _) | :reinstall_ended(_, _) => :controller
  }
}
