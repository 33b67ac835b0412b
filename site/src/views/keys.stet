// The keyboard's shortcuts. Each kind's is its first letter.
import icons { Icon }
import widgets/dialog
import widgets/shortcuts { Command, KeyCaps }
import ../rules/kinds { Kind }
import ../rules/round { Round }
import ../state/game
import ./learn
import ./listen
import ./review

type Shortcut =
  | hear(Kind)
  | add(Kind)
  | take_back
  | replay
  | look_down
  | hear_version
  | move_on
  | help

var listener = shortcuts.Listener()
var shows_help = false

live commands =
  screen_commands() + [Command { id: Shortcut.help, label: "Show these keys", keys: "?" }]

fn screen_commands() -> List<Command<Shortcut>> {
  match game.on_show {
    :another_screen | :streets | :summary(_) => hearing_commands()
    :listing(playing) => listing_commands(playing)
    :review(_) => [
      Command { id: Shortcut.replay, label: "Hear what fell", keys: "r" },
      Command { id: Shortcut.hear_version, label: "Hear your version", keys: "y" },
      Command { id: Shortcut.move_on, label: "Go on", keys: "n" },
    ]
    :set(_) => []
  }
}

fn hearing_commands() -> List<Command<Shortcut>> {
  Kind.all.map(kind => Command {
    id: Shortcut.hear(kind),
    label: "Hear the {kind.label}",
    keys: letter(kind),
  })
}

fn listing_commands(playing: Round) -> List<Command<Shortcut>> {
  playing.street.kinds().map(kind => Command {
    id: Shortcut.add(kind),
    label: "Add {kind.label}",
    keys: letter(kind),
  })
    + [
      Command { id: Shortcut.take_back, label: "Take back the last", keys: "backspace" },
      Command { id: Shortcut.replay, label: "Hear it again", keys: "r" },
      Command { id: Shortcut.look_down, label: "Look down", keys: "d" },
    ]
}

fn letter(kind: Kind) -> Text { kind.name.first_bytes(1) }

pub fn press(event: KeyEvent) {
  // A key that's held down would fill the list, or start a sound over and over.
  if event.repeat { return }
  shortcut = @listener.press(event, @commands) else return
  match shortcut {
    :hear(kind) => learn.hear(kind)
    :add(kind) => game.add(kind)
    :take_back => if game.on_show is :listing(playing) { game.take_back(playing.listed.size - 1) }
    :replay => game.hear_handful()
    :look_down => listen.look_down()
    :hear_version => game.hear_version()
    :move_on => review.move_on()
    :help => @shows_help = true
  }
}

pub view KeysButton() {
  <button class="ghost small wide-only" on.click={@shows_help = true}>
    <Icon name={icons.keyboard}/>"Keys"
  </button>
  if @shows_help {
    <dialog.Dialog aria-label="Keys" on.close={@shows_help = false}>
      <h2>"Keys for this screen"</h2>
      <shortcuts.Sheet commands={@commands}/>
      <footer><button on.click={@shows_help = false}>"Close"</button></footer>
    </dialog.Dialog>
  }
}

// This goes under the stage, while there's no voiceprint to show there.
pub view KeysHint() {
  <p class="hint muted wide-only">
    "Try it with your eyes shut. Type each thing's first letter, "
    <KeyCaps keys="r"/>
    " to hear it again and "
    <KeyCaps keys="d"/>
    " to look down."
  </p>
}
