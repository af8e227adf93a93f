// The chosen house's best games.
import icons { Icon }
import widgets/dialog
import ../albums
import ../covers
import ../play
import ../rules/album { Album, Entry }
import ../rules/houses { House }
import ../rules/records { stars_for }
import ../words
import ./offers { Offers }
import ./stars { Stars }

pub view AlbumButton() {
  <button
    class="ghost icon"
    aria-label="Album"
    data-tip="Album"
    data-tip-keys="A"
    on.click={covers.open(:album)}
  >
    <Icon name={icons.book_heart}/>
  </button>
  if covers.cover == :album { <AlbumDialog house={play.game.house}/> }
}

view AlbumDialog(house: House) {
  live entries = Album(house, albums.saved).entries

  <dialog.Dialog aria-label="The album" on.close={covers.uncover()}>
    <div class="album">
      <h2 tabindex="-1" autofocus>"The {house.title.lower_ascii()}'s album"</h2>
      if @entries.is_empty() {
        <p>"There's nothing here yet. Your five best games in this house will be kept."</p>
      }
      <ol>
        for i, entry in @entries key entry.itinerary.code() { <Kept place={i + 1} entry={entry}/> }
      </ol>
      <button class="primary" on.click={covers.uncover()}>"Back to the house"</button>
    </div>
  </dialog.Dialog>
}

view Kept(place: Int, entry: Entry) {
  <li class="entry">
    <h3>
      <span class="place">"{place}."</span>
      <span class="total">{words.number(entry.score)}</span>
      <Stars count={stars_for(entry.itinerary.house, entry.score)}/>
    </h3>
    <dl>
      for i, leg in entry.itinerary.legs key i {
        <dt>{words.leg_summary(leg)}</dt>
        <dd>{words.signed(entry.points[i])}</dd>
      }
    </dl>
    <Offers itinerary={entry.itinerary}/>
  </li>
}
