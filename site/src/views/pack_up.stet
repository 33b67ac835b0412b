// The line above a round or a set, which says where the player is and lets them leave.
import ../rules/streets { Street }
import ./choose

// `children` go before the words.
pub view PackUpLine(street: Street, detail: Str, children: view() = view() {}) {
  <div class="row">
    children()
    <span class="where muted">"{street.label}, {detail}"</span>
    <button class="ghost small end" on.click={choose.go_to(street)}>"Pack up"</button>
  </div>
}
