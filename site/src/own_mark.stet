// The mark on the reader's own entry. A name is only text, so it can copy neither the fill nor the
// picture, and a screen reader hears this as a picture too.
import icons { Icon }

pub view OwnMark() {
  " "
  <span class="badge own-mark" role="img" aria-label="You"><Icon name={icons.user}/>"You"</span>
}
