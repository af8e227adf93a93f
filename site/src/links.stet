// A game travels as the part of the page's address that follows the #, which needs no server.
import browser
import router
import ./openings
import ./rules/game { can_be_played }
import ./rules/houses { House }
import ./rules/itinerary { Itinerary }
import ./rules/opening { LinkState, Opening }

pub var state = LinkState.idle

task open_link {
  restart on router.fragment()

  code = router.fragment()
  if not code.is_empty() { openings.start(:link(read_link(code))) }
}

fn read_link(code: Str) -> Itinerary? {
  itinerary = try Itinerary.from_code(code)
  if can_be_played(itinerary) { itinerary } else { none }
}

// Called as a game in `house` gives way to another.
pub fn follow(opening: Opening, house: House) { @state = @state.after(opening, house) }

pub fn dismiss_message() {
  if @state is :broken { @state = :idle }
}

// A link stays in the address only while its game is on offer, so that a reload brings back no
// other.
pub fn tidy_address() {
  if @state is :invitation(_) { return }
  (page, some(_)) = router.url.cut('#') else return
  if Href.on_this_site(page) is some(address) { router.replace(address) }
}

// The clipboard, behind a port so that a test can have it refuse.
pub port Copier {
  write(text: Str) within 10s -> copied | refused
}

pub data BrowserCopier {}

pub BrowserCopier is Copier {
  fn write(self, text: Str) -> Copier.write {
    if await Clipboard.write(text) { :copied } else { :refused }
  }
}

pub fn link_to(itinerary: Itinerary) -> Text {
  "{window.location.href.cut('#').0}#{itinerary.code()}"
}
