import ./sound/speaker { Speaker, WebSpeaker }
import ./state/playback
import ./views/learn { Learn }
import ./views/prints { LatestPrint }
import ./views/stage { Stage }

with Speaker = WebSpeaker {}

view Page() {
  <div class="page dark">
    <header class="masthead">
      <h1>"Count the Busker's Coins"</h1>
    </header>
    if playback.has_no_sound {
      <p class="alert warning" role="alert">
        "This browser can't make sound, and the game needs it."
      </p>
    }
    <main class="board">
      <Stage/>
      <div class="panel"><Learn/></div>
      <LatestPrint/>
    </main>
  </div>
}
