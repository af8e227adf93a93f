import icons { Icon }
import widgets/dialog
import widgets/shortcuts
import ../covers
import ../keys
import ../rules/visit { waking_penalty }

pub view Help() {
  <button
    class="ghost icon"
    aria-label="How to play"
    data-tip="How to play"
    on.click={covers.open(:help)}
  >
    <Icon name={icons.circle_question_mark}/>
  </button>
  if covers.cover == :help {
    <dialog.Dialog aria-label="The rules" on.close={covers.uncover()}>
      <div class="help">
        <h2 tabindex="-1" autofocus>"How to play"</h2>
        <p>
          "You have three tops to send through the house. Choose a tip and a spin, drag on the floor "
          "to aim, and launch. The dots show how the trip will begin. After that you can only watch."
        </p>
        <ul>
          <li>
            "Each pin counts once, when it falls, whether the top hit it or another pin did. Pins in "
            "far rooms are worth more, and black pins cost you."
          </li>
          <li>
            "A wall kicks the top along itself, the way that the spin would roll it. Every kick uses "
            "up some spin, and so does a hard throw."
          </li>
          <li>
            "If the top or a flying pin bumps the chinchilla's basket, she wakes, and that visit "
            "loses {waking_penalty}. She's asleep again by the next launch."
          </li>
          <li>"The top wobbles more as it tires. The turn ends when its rim touches the floor."</li>
          <li>
            "Between visits, "<strong>"Clear away"</strong>" takes all the fallen pins out of the "
            "house, so that no later top can send them into a pin or the basket. They keep the "
            "points that they won or lost. It's free, but it can't be undone."
          </li>
        </ul>
        <h3>"The album"</h3>
        <p>
          "Each house keeps your five best games. The "
          <Icon name={icons.book_heart}/>
          " button opens "
          "its album. Each game there, and the one that you've just finished, offers three things."
        </p>
        <ul>
          <li>
            <strong>"Watch"</strong>
            " replays it, and changes no score. You can hurry it, or stop it."
          </li>
          <li>
            <strong>"Try again from"</strong>" a visit starts a new game with the earlier visits "
            "already made, so you can keep the good ones and better the rest."
          </li>
          <li>
            <strong>"Copy link"</strong>
            " gives an address to send to a friend. They can watch your "
            "game, or choose "<strong>"Beat it"</strong>" to play against its score, until they "
            "choose another house or reload."
          </li>
        </ul>
        <KeySheet/>
        <button class="primary" on.click={covers.uncover()}>"Back to the house"</button>
      </div>
    </dialog.Dialog>
  }
}

view KeySheet() {
  <div class="keys"><shortcuts.Sheet commands={keys.commands}/></div>
}
