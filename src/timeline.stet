// The things that happen in a campaign, as the nodes report them. No node reads these.
import ./calendar { Minute }
import ./campaign { VersionId }
import ./holdups { Holdup }
import ./protocol { Failure, Move, Node, Reinstall }

pub type Event =
  | move_started(Move, from_version: VersionId, window_end: Minute)
  | move_canceled(Move)
  | arrived(Move)
  | released(Move)
  | retreat_started(Move, Failure)
  | returned(Move)
  | reinstall_started(Reinstall)
  | reinstalled(Reinstall)
  | reinstall_failed(Reinstall, Failure)
  | tied_up(Holdup)
  | crashed(Node)
  | restarted(Node)

pub data Entry { at: Minute, event: Event }
