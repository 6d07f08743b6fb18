import server/scenarios
import ./helpers { hang_all }
import ./main { play }
import ./match_helpers { Evening, enroll, start_match, started_match }
import ./match_lobby
import ./moves
import ./turns

with scenarios

test "nothing scores until the reveal, and equal totals share a place" {
  play(() => {
    evening = started_match()
    id = evening.ask(evening.quinn, 84)
    hang_all(id, [evening.ann, evening.bo, evening.cy])
    evening.ann.send(Server.moves.guess(id, 80))
    evening.bo.send(Server.moves.guess(id, 90))
    expect evening.totals() == [0, 0, 0, 0] and evening.points_seen_by(evening.quinn).is_empty()

    evening.cy.send(Server.moves.guess(id, 84))
    expect evening.totals() == [3, 2, 1, 3] and evening.places() == [1, 3, 4, 1]
    expect evening.seen_by(evening.bo).winner_ids.is_empty()
  })
}

test "totals add up over games, and one that's called off scores nothing" {
  play(() => {
    evening = started_match()
    _ = evening.play_quinns_game()
    _ = evening.play_anns_game()
    expect evening.totals() == [6, 5, 4, 4] and evening.places() == [1, 2, 3, 3]

    mistake = evening.ask(evening.bo, 50)
    hang_all(mistake, [evening.quinn, evening.ann, evening.cy])
    evening.ann.send(Server.moves.guess(mistake, 50))
    evening.bo.send(Server.turns.call_off(mistake))
    expect evening.totals() == [6, 5, 4, 4] and evening.askers() == ["Bo", "Cy"]

    _ = evening.play_bos_game()
    expect evening.totals() == [7, 7, 6, 4]
    expect evening.points_seen_by(evening.cy)
      == ["Quinn 3, Ann 2, Bo 1, Cy 3", "Ann 3, Quinn 3, Bo 3, Cy 1", "Bo 2, Quinn 1, Ann 2, Cy 0"]
  })
}

test "the same friends' other match adds nothing to a match" {
  play(() => {
    evening = started_match()
    other_id = evening.quinn.send(Server.match_lobby.open(1))
    enroll(evening.quinn, other_id, evening.everyone())
    start_match(evening.quinn, other_id)
    other = Evening { ..evening, id: other_id }
    _ = other.play_quinns_game()
    expect evening.totals() == [0, 0, 0, 0] and evening.askers() == ["Quinn", "Ann"]
    expect other.totals() == [3, 2, 1, 3] and other.askers() == ["Ann", "Bo"]
  })
}
