// What the player sees once they've looked down at a set.
import icons { Icon }
import ../rules/busking_set { BuskingSet, Gift, Outcome }
import ../rules/drops
import ../state/game
import ../state/playback
import ./amounts
import ./choose
import ./coin { Heap }
import ./ledger { Ledger }
import ./slow { SlowSwitch }

fn verdict(outcome: Outcome) -> Text {
  if outcome.is_spot_on() {
    "Spot on!"
  } else {
    amounts.over_or_short(outcome.answer - outcome.takings)
  }
}

pub view Reckoning(played: BuskingSet) {
  outcome = played.outcome else return

  <hgroup>
    <h2 id="heading" tabindex="-1" class.right={outcome.is_spot_on()}>{verdict(outcome)}</h2>
    <p class="totals">"You took {amounts.pips(outcome.takings)}, and counted {outcome.answer}."</p>
  </hgroup>
  <SlowSwitch/>
  <GiftTable gifts={played.gifts()}/>
  <div class="row">
    <button class="primary" on.click={choose.start_set()}>"Play another set"</button>
    <button class="ghost" on.click={choose.go_to(played.street)}>"Change street"</button>
  </div>
}

view GiftTable(gifts: [Gift]) {
  live columns = [
    ledger.column("passerby", "Passerby"),
    ledger.column("fell", "What fell"),
    ledger.column("pips", "Pips", numeric: true),
    ledger.column("so_far", "So far", numeric: true),
  ]

  <Ledger rows={gifts} columns={@columns} label="This set" class="gifts">
    view entry(gift, column) {
      match column {
        "passerby" => <button
          class="small"
          class.playing={playback.is_playing(:passerby(gift.number))}
          aria-label="Play passerby {gift.number}"
          on.click={game.hear_gift(gift)}
        >
          <Icon name={icons.play}/>"{gift.number}"
        </button>
        "fell" => <Heap things={drops.kinds_of(gift.drops)}/>
        "pips" => "{gift.pips}"
        else => "{gift.so_far}"
      }
    }
  </Ledger>
}
