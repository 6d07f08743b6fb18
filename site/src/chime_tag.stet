// The paper tag that hangs under a wind chime for one round. It's bright if the chime rang.
import icons { Icon }
import ../../src/board { Chime, ChimeStatus }

table status_word(status: ChimeStatus) -> Str {
  :not_hung => "Not hung"
  :waiting  => "Hung"
  :rang     => "Rang"
  :silent   => "Silent"
}

pub view ChimeTag(chime: Chime, owner: Str, on.look) {
  <li class="tag {chime.status.name}">
    <span class="outcome">
      <small><span class="sr-only">"Round "</span>"{chime.round} "</small>
      if chime.status is :rang { <Icon name={icons.bell_ring}/> }
      "{status_word(chime.status)} "
    </span>
    if chime.number is some(number) {
      <strong class.long={number >= 1_000_000} class.longest={number >= 1_000_000_000}>
        {number.with_commas()}
      </strong>
    } else if chime.may_look {
      <button
        class="small"
        aria-label="Look at {owner}'s chime {chime.round}"
        on.click={await on.look()}
      >
        <Icon name={icons.eye}/>"Look"
      </button>
    } else if chime.status is not :not_hung {
      <span class="secret" role="img" aria-label="at a secret number">"•••"</span>
    }
  </li>
}
