// A note on the wall, which shows the next dare and opens to show them all.
import browser
import icons { Icon }
import ./game
import ./play/dares { Dare }

// The open card hides some of the slabs.
pub fn fold() { document.element("details.dares").open = false }

pub view DareCard() {
  live next = Dare.all.first_where(dare => not game.done.has(dare))

  <details class="dares">
    <summary>
      <span key={game.done.size}>
        <small>"Dares: {game.done.size} of {Dare.all.size}"</small>
        <strong>{@next?.text else "All done. The crew is furious."}</strong>
      </span>
    </summary>
    <ul>
      for dare in Dare.all {
        <li class.done={game.done.has(dare)}>
          if game.done.has(dare) {
            <Icon name={icons.square_check}/><span class="sr-only">"Done: "</span>
          } else {
            <Icon name={icons.square}/>
          }
          <span class="words">{dare.text}</span>
        </li>
      }
    </ul>
    <button on.click={game.start_dares_again()}>"Start the dares again"</button>
  </details>
}
