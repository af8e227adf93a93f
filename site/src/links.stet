// A game travels as the part of the page's address that follows the #, which needs no server.
import browser
import router
import ./rules/itinerary { Itinerary }

// The clipboard, behind a port so that a test can have it refuse.
pub port Copier {
  write(text: Str) within 10s -> copied | refused
}

pub data BrowserCopier {}

pub BrowserCopier is Copier {
  fn write(self, text: Str) -> Copier.write {
    if await Clipboard.write(text) { :copied } else { :refused }
  }
}

pub fn link_to(itinerary: Itinerary) -> Text {
  "{window.location.href.cut('#').0}#{itinerary.code()}"
}

// Takes the game out of the address, so that a reload won't bring it back.
pub fn clear_address() {
  (page, some(_)) = router.url.cut('#') else return
  if Href.on_this_site(page) is some(address) { router.replace(address) }
}
