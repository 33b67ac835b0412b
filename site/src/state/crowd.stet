// Where handfuls come from. It's a port so that page tests can say what falls.
import random { Rng }
import ../rules/busking_set { Length }
import ../rules/dealing { Handful }
import ../rules/marking { Mark }
import ../rules/round { longest_list }
import ../rules/streets { Street }

pub port Crowd {
  deal_round(street: Street, marks: List<Mark>) -> List<Handful>
    guarded claim every handful in result { handful.drops.size <= longest_list }

  deal_set(street: Street, length: Length) -> List<Handful>
}

pub data RandomCrowd {}

pub RandomCrowd is Crowd {
  fn deal_round(self, street: Street, marks: List<Mark>) -> List<Handful> {
    claim every handful in result { handful.drops.size <= longest_list }

    var rng = fresh_rng()
    dealing.deal_round(street, marks, edit rng)
  }

  fn deal_set(self, street: Street, length: Length) -> List<Handful> {
    var rng = fresh_rng()
    dealing.deal_set(street, length, edit rng)
  }
}

fn fresh_rng() -> Rng { random.new(Random.bytes(8).load_le64(0)) }
