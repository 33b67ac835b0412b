// What each of a street's kinds is called and worth. It has no buttons, since nothing may be
// sounded over a set.
import ../rules/streets { Street }
import ./amounts
import ./coin { Coin }

pub view Legend(street: Street) {
  <ul class="legend" aria-label="What each thing is worth">
    for kind in street.kinds() {
      <li class="kind-{kind.name}">
        <Coin kind={kind}/>
        <b>{kind.label}</b>" "<small>{amounts.worth(kind)}</small>
      </li>
    }
  </ul>
}
