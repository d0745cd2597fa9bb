// A file's withdrawals, as earlier versions of the page saved them.
part of weekend

import ../clock { Minute }
import ../mixes { Amount }
import ../names { VerbatimName, no_name }
import ../places { Place }

// A file's row, as it was saved when there was one machine at each place.
data FiveMachineRow { place: Place, minute: Minute, amount: Amount }

pub FiveMachineRow is Json

// This is as it was saved when a name could be invisible.
data VerbatimTraffic { name: VerbatimName, withdrawals: List<Withdrawal> }

pub VerbatimTraffic is Json {
  version = 2
  fn upgrade(take old: FiveMachineRow) -> VerbatimTraffic {
    withdrawal = Withdrawal { minute: old.minute, amount: old.amount }
    VerbatimTraffic { name: VerbatimName { text: old.place.label }, withdrawals: [withdrawal] }
  }
}

fn VerbatimTraffic.with_visible_name(take self) -> Traffic {
  Traffic { name: Name.of(@name.text) else no_name, withdrawals: @withdrawals }
}
