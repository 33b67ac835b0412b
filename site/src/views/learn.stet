// The screen where the player hears each kind alone.
import ../rules/drops { Force }
import ../rules/kinds { Kind }
import ../state/game
import ../state/playback
import ../state/player
import ./amounts
import ./coin { Coin }
import ./focus

table Toss | label: Str | force: Force {
  gentle   | "Gently"   | drops.gentlest
  firm     | "Firmly"   | 80
  hard     | "Hard"     | drops.hardest
}

table description(kind: Kind) -> Str {
  :pip    => "A tiny, high tink that skitters"
  :clover => "A bright ping and three lazy hops"
  :tern   => "A clear ring that gallops in pairs"
  :moon   => "A shimmer that spins to a whir"
  :anchor => "A blunt clank that drops dead"
  :sol    => "A deep bell that rocks slowly"
  :button => "Dry ticks, with no ring at all"
  :washer => "A sour clink, a roll and a buzz"
}

var toss = Toss.firm

pub fn hear(kind: Kind) { player.hear_alone(kind, force: @toss.force) }

// A new toss replays the last coin, since the point is to hear that its tones stay the same.
fn choose_toss(choice: Toss) {
  @toss = choice
  if playback.clip?.cue is some(:alone(kind)) { hear(kind) }
}

pub fn go_count() {
  game.show(:count)
  focus.to_heading()
}

pub view Learn() {
  <hgroup>
    <h2>"Meet the coins"</h2>
    <p>
      "A good busker knows the takings without looking down. Turn your sound on, and drop each coin to learn its ring and its rattle."
    </p>
  </hgroup>
  <div class="cards">
    for kind in Kind.all { <Card kind={kind}/> }
  </div>
  <div class="row">
    <span class="muted" id="toss">"Drop it"</span>
    <div class="segmented" role="group" aria-labelledby="toss">
      for choice in Toss.all {
        <button aria-pressed={choice == @toss} on.click={choose_toss(choice)}>
          {choice.label}
        </button>
      }
    </div>
    <button class="end" class.primary={game.unheard.is_empty()} on.click={go_count()}>
      "Count by ear →"
    </button>
  </div>
}

// A button that drops one kind alone.
pub view Card(kind: Kind) {
  <button
    class="plain coin-card kind-{kind.name}"
    class.sounding={playback.is_playing(:alone(kind))}
    aria-label="Hear the {kind.label}"
    aria-describedby="about-{kind.name}"
    on.click={hear(kind)}
  >
    <Coin kind={kind}/>
    <span class="words" id="about-{kind.name}">
      <span><b>{kind.label}</b>" "<span class="worth">{amounts.worth(kind)}</span></span>
      <small>{description(kind)}</small>
    </span>
    if not player.progress.heard.has(kind) { <span class="new">"new"</span> }
  </button>
}
