// What the player sees once they've looked down at a set.
import fields
import icons { Icon }
import extra/data_table
import ../rules/busking_set { BuskingSet, Gift, Outcome }
import ../rules/drops
import ../state/game
import ../state/playback
import ./amounts
import ./choose
import ./coin { Heap }
import ./slow { SlowSwitch }

fn verdict(outcome: Outcome) -> Text {
  if outcome.is_spot_on() {
    "Spot on!"
  } else {
    amounts.over_or_short(outcome.answer - outcome.takings)
  }
}

pub view Reckoning(played: BuskingSet) {
  outcome = played.outcome else return

  <hgroup>
    <h2 id="heading" tabindex="-1" class.right={outcome.is_spot_on()}>{verdict(outcome)}</h2>
    <p class="totals">"You took {amounts.pips(outcome.takings)}, and counted {outcome.answer}."</p>
  </hgroup>
  <SlowSwitch/>
  <GiftTable gifts={played.gifts()}/>
  <div class="row">
    <button class="primary" on.click={choose.start_set()}>"Play another set"</button>
    <button class="ghost" on.click={choose.go_to(played.street)}>"Change street"</button>
  </div>
}

data Line { number: Int, pips: Int, so_far: Int }

Line is fields.Fields

view GiftTable(gifts: [Gift]) {
  live lines = gifts.map(gift => Line { number: gift.number, pips: gift.pips, so_far: gift.so_far })
  live columns = [
    data_table.column("passerby", "Passerby", has_data: false),
    data_table.column("fell", "What fell", has_data: false),
    data_table.column("pips", "Pips", sortable: false),
    data_table.column("so_far", "So far", sortable: false),
  ]
  live table = data_table.table(@lines, line => "{line.number}", @columns)

  <data_table.Table table={@table} label="This set" cards={false} class="gifts">
    view cell(line, field) {
      gift = gifts.get(line.number - 1) else return
      match field {
        "passerby" => <button
          class="small"
          class.playing={playback.is_playing(:passerby(gift.number))}
          aria-label="Play passerby {gift.number}"
          on.click={game.hear_gift(gift)}
        >
          <Icon name={icons.play}/>"{gift.number}"
        </button>
        "fell" => <Heap things={drops.kinds_of(gift.drops)}/>
        "pips" => "{line.pips}"
        else => "{line.so_far}"
      }
    }
  </data_table.Table>
}
