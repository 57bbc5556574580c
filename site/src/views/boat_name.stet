// A boat's name and its color, for lists and tables.
import ../rules/crew { Crew, player }

pub view BoatName(sailors: Crew) {
  <span>
    <Dot sailors={sailors}/>" {sailors.title}" if sailors == player { " (you)" }
  </span>
}

pub view Dot(sailors: Crew) {
  <span
    class="dot"
    role="img"
    aria-label={sailors.title}
    title={sailors.title}
    style.background-color={sailors.color}
  ></span>
}
