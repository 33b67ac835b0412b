// Where a set's handfuls come from. It's a port so that page tests can say what falls.
import random
import ../rules/dealing { Handful }
import ../rules/performance { Length }
import ../rules/streets { Street }

pub port Crowd {
  handfuls(street: Street, length: Length) -> List<Handful>
}

pub data RandomCrowd {}

pub RandomCrowd is Crowd {
  fn handfuls(self, street: Street, length: Length) -> List<Handful> {
    var rng = random.new(Random.bytes(8).load_le64(0))
    dealing.deal_set(street, length, edit rng)
  }
}
