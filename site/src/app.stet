import icons { Icon }
import widgets/dialog
import widgets/shortcuts
import widgets/tabs
import widgets/toasts
import widgets/tooltips
import ./commands
import ./copier { BrowserCopier, Copier }
import ./counter { Stage }
import ./progress
import ./rules/round { Round }
import ./in_play
import ./screens/calling { Calling }
import ./screens/comparing { Comparing }
import ./screens/dial_list { DialList }
import ./screens/lesson { Lesson }
import ./screens/locked { Locked }
import ./screens/receipt { Receipt }
import ./screens/report { Report }
import ./warm_up

with Copier = BrowserCopier {}

// The shift is never erased unless she has said yes.
claim before progress.erase() { dialog.confirm returned true }

// Nor can other code go round that, since these four are the only ones that save.
claim never uses Storage.set except [
  progress.erase,
  progress.record,
  progress.record_warm_up,
  progress.refit,
]

// Her results stay in the browser.
claim never uses network

view Page() {
  var listener = shortcuts.Listener()
  live is_playing =
    in_play.current is not none or (counter.stage == :warm_up and warm_up.pair is not none)

  // A key that's held down counts once. That includes Enter, which would go on clicking a button.
  fn hear(event: KeyEvent) {
    if event.repeat and event.key == "Enter" { event.prevent_default() }
    if event.repeat { return }
    if @listener.press(event, commands.available) is some(command) { commands.perform(command) }
  }

  <div on.keydown={hear(event)}>
    <div class="awning"></div>
    <div class="shop">
      <header class="sign">
        <h1>"Name That Slice"</h1>
        <p class="muted wide-only">"How many thicknesses can you hold in your head?"</p>
      </header>
      <Tickets/>
      // During a block, a phone's keys need the room.
      if in_play.current is none {
        <Warning/>
        if counter.shows_unscored_message { <Unscored/> }
      }
      <main>
        <tabs.Panel id="stages"><Screen/></tabs.Panel>
      </main>
    </div>
    <dialog.ConfirmDialog/>
    <toasts.ToastList class.clear-of-keys={@is_playing}/>
    <tooltips.Tooltips/>
  </div>
}

view Tickets() {
  // She can't look at another lesson in the middle of a block.
  live closed = Stage.all.filter(stage => in_play.current is not none and stage != counter.stage)

  <tabs.Tabs
    id="stages"
    class="tickets"
    aria-label="Your shift"
    items={Stage.all}
    selected={counter.stage}
    disabled={@closed.map(stage => Int(stage))}
    on.select={counter.go_to(value)}
  >
    view label(stage) {
      if stage.is_done(progress.shift) { <Icon name={icons.check} class="done"/> }
      {stage.label}
    }
  </tabs.Tabs>
}

// An unreadable save is only news until she has made a change, whether or not that could be saved.
view Warning() {
  if progress.is_unsaved {
    <p class="alert warning" role="alert">
      "Your latest changes couldn't be saved in this browser. You can keep playing, but they'll be "
      "lost when you reload or close the page."
    </p>
  } else if progress.is_unreadable {
    <p class="alert warning" role="alert">
      "Your saved shift couldn't be read, so this is a new one."
    </p>
  }
}

// This isn't a toast, since one that stays would lie over a phone's keys or its tickets.
view Unscored() {
  <div class="alert warning closable" role="alert">
    <p>"That block wasn't scored, because your shift changed in another tab."</p>
    <button
      class="ghost icon small"
      aria-label="Dismiss"
      on.click={counter.close_unscored_message()}
    >
      <Icon name={icons.x}/>
    </button>
  </div>
}

view Screen() {
  if in_play.current is some(play) {
    <Calling play={play}/>
  } else if counter.round is some(round) {
    <RoundScreen round={round}/>
  } else if counter.stage == :warm_up {
    <Comparing/>
  } else {
    <Receipt/>
  }
}

view RoundScreen(round: Round) {
  if counter.outcome is some(outcome) {
    <Report round={round} outcome={outcome}/>
  } else if counter.dial is some(dial) {
    <Lesson round={round} dial={dial}/>
  } else {
    <Locked/>
  }
  if round == :own and counter.dial is not none { <DialList/> }
}
