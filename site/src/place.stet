// A place in a game's results or a match's standings, as in "1st".
import ./words

pub view Place(place: Int) {
  <span class="badge" class.warning={place == 1}>{words.ordinal(place)}</span>
}
