// The screen that shows what the player has confused lately.
import widgets/dialog
import ../rules/kinds { Kind }
import ../rules/mixups
import ../state/player
import ./focus
import ./learn
import ./matrix { Matrix }
import ./pairs { PairTable }

action forget() {
  skip if running

  detail = "Practice will stop favoring these pairs. Your best scores stay."
  if await dialog.confirm(
    "Forget your mix-ups?",
    detail: detail,
    accept: "Forget",
    is_destructive: true,
  ) {
    player.forget_mixups()
    focus.to_heading()
  }
}

pub view MixupsScreen() {
  live handfuls = player.progress.recent.size
  live lately = if @handfuls == 1 { "your last handful" } else { "your last {@handfuls} handfuls" }
  live confusions = mixups.confusions(player.marks, Kind.all)

  <hgroup>
    <h2 id="heading" tabindex="-1">"The coins you confuse"</h2>
    <p>
      if @handfuls == 0 {
        "Nothing yet. Count a few handfuls, and your mix-ups will show up here."
      } else if @confusions.is_empty() {
        "You haven't taken one thing for another in {@lately}."
      } else {
        "From {@lately}. The more you confuse a pair, the more you'll hear it."
      }
    </p>
  </hgroup>
  if @handfuls == 0 {
    <div class="row">
      <button class="primary" on.click={learn.go_count()}>"Count by ear →"</button>
    </div>
  } else {
    if not @confusions.is_empty() { <PairTable confusions={@confusions}/> }
    <hgroup>
      <h3>"What you took each one for"</h3>
      <p>"A row is what fell, and a column is what you listed. The dashed ring is nothing."</p>
    </hgroup>
    <Matrix marks={player.marks}/>
    <div class="row">
      <button class="ghost small end" on.click={forget()}>"Forget my mix-ups"</button>
    </div>
  }
}
