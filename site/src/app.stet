import icons { Icon }
import site
import widgets/dialog
import widgets/tooltips
import ./albums
import ./double_clicks { BrowserEventClock, EventClock }
import ./keys
import ./links { BrowserCopier, Copier }
import ./openings
import ./play
import ./rules/game { FinalScore }
import ./rules/records { Records }
import ./sound
import ./views/album { AlbumButton }
import ./views/board { Board }
import ./views/ending { Ending }
import ./views/guest_book { GuestBook }
import ./views/help { Help }
import ./views/invitation { Invitation }
import ./views/launcher { Launcher }
import ./views/scoreboard { Scoreboard }
import ./views/street { Street }

with Copier = BrowserCopier {}
with EventClock = BrowserEventClock {}

// The page, and so a link to it, works in any folder of a site.
const config = site.Config { base: "./" }

// All that's ever entered in the records or an album is what a finished game has handed in.
claim before Records.enter(_, house, score) {
  any FinalScore.open returned opened { opened.0.house == house and opened.1 == score }
}

claim before albums.keep(itinerary) {
  any FinalScore.open returned opened { opened.0 == itinerary }
}

claim never uses FinalScore.open except [albums.keep_score]
claim never uses Records.enter except [albums.keep_score]
claim never uses albums.keep except [albums.keep_score]
claim never uses Storage.set except [albums.keep_score, sound.toggle_mute]

view Page() {
  live invitation = links.state.shown_invitation(play.game)

  <main class="dark" on.mount={double_clicks.drop_strays()} on.keydown={keys.press(event)}>
    <header>
      <h1>"The Top Goes Visiting"</h1>
      <AlbumButton/>
      <RestartButton/>
      <SoundButton/>
      <Help/>
    </header>
    <div class="board"><Board/></div>
    <div class="panel">
      <Street/>
      <Scoreboard/>
      if @invitation is some(sent) {
        <Invitation sent={sent}/>
      } else if play.phase == :finished {
        <Ending/>
      } else {
        <Launcher/>
      }
      <GuestBook/>
    </div>
    <dialog.ConfirmDialog/>
    <tooltips.Tooltips/>
  </main>
}

view RestartButton() {
  <button
    class="ghost icon"
    aria-label="Start again"
    data-tip="Start again"
    data-tip-keys="N"
    disabled={play.game.visits.is_empty()}
    on.click={openings.start_game(play.game.house)}
  >
    <Icon name={icons.refresh_ccw}/>
  </button>
}

view SoundButton() {
  <button
    class="ghost icon"
    aria-label={if sound.is_muted { "Turn the sound on" } else { "Turn the sound off" }}
    data-tip="Sound"
    data-tip-keys="M"
    on.click={sound.toggle_mute()}
  >
    <Icon name={if sound.is_muted { icons.volume_x } else { icons.volume_2 }}/>
  </button>
}
