// A weekend of withdrawals, which is either on record or made up.
import json { Json }
import ./customers { Crowd, invent }
import ./machines { Machine }
import ./names { Name }
import ./replay { Withdrawal, is_in_order }

part old_saves/traffic

// Withdrawals at one name. They belong to whichever machine has that name. A file that an earlier
// version of the page saved has one of these for each row, so a name can come more than once.
pub data Traffic { name: Name, withdrawals: List<Withdrawal> }

pub Traffic is Json {
  version = 3
  fn upgrade(take old: VerbatimTraffic) -> Traffic { old.with_visible_name() }
}

pub fn count_withdrawals(traffic: [Traffic]) -> Int { traffic.sum(it => Int(it.withdrawals.size)) }

pub type Weekend = invented(crowd: Crowd, seed: Int) | recorded(name: Text, traffic: List<Traffic>)

Weekend is Json { is_saved = true }

pub fn Weekend.traffic(self, machines: [Machine]) -> List<Traffic> {
  claim match self {
    :invented(crowd, seed) => result.size == machines.size and every n, it in machines {
      result[n].name == it.name and result[n].withdrawals == invent(crowd, seed, it.id, it.place)
    }
    :recorded(_, traffic) => result == traffic
  }

  match self {
    :invented(crowd, seed) => machines.map(it => Traffic {
      name: it.name,
      withdrawals: invent(crowd, seed, it.id, it.place),
    })
    :recorded(_, traffic) => traffic
  }
}

// A machine that takes another's name gets its rows in a file, but not its made-up customers.
pub fn Weekend.has_new_customers_at(self, machines: [Machine], earlier: [Machine]) -> Bool {
  self is :invented(_, _)
    and machines.any(it => not earlier.any(other => other.id == it.id and other.place == it.place))
}

// One of the operator's files. `Weekend.recorded` can't simply hold this, since the browser stores
// that as a pair and this as a record. So the two functions below go from one to the other.
pub data Recording { name: Text, traffic: List<Traffic> }

Recording is Json {
  is_saved = true

  // The browser's storage has this under its old name.
  traffic as "visits"
}

pub fn Recording.weekend(self) -> Weekend { :recorded(@name, @traffic) }

pub fn Weekend.recording(self) -> Recording? {
  :recorded(name, traffic) = self else return none
  Recording { name, traffic }
}

pub spec fn asked_at(name: Name, traffic: [Traffic]) -> [Withdrawal] {
  traffic.filter(it => it.name.key == name.key).flat_map(it => it.withdrawals)
}

// One machine's withdrawals, in order of time. Those in the same minute keep their order.
pub fn queue_at(name: Name, traffic: [Traffic]) -> List<Withdrawal> {
  claim result.size == asked_at(name, traffic).size
  claim is_permutation(result, asked_at(name, traffic))
  claim is_in_order(result)
  claim keeps_ties(result, asked_at(name, traffic), (a, b) => a.minute < b.minute)

  asked = traffic.filter(it => it.name.matches(name)).flat_map(it => it.withdrawals)
  asked.sorted_by(withdrawal => withdrawal.minute)
}
