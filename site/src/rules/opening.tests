import ./samples { cleared_game, sample_game }

test "each way to begin a game keeps or ends what a link began" {
  sent = Entry(sample_game)
  (invitation, challenge) = (LinkState.invitation(sent), LinkState.challenge(175))
  before = [LinkState.idle, :broken, invitation, challenge]
  for (opening, after) in [
    (Opening.fresh(:cottage), [LinkState.idle, :idle, invitation, challenge]),
    (Opening.fresh(:manor), [LinkState.idle; 4]),
    (Opening.replay(cleared_game), [LinkState.idle, :idle, invitation, challenge]),
    (Opening.retry(cleared_game, 1), [LinkState.idle, :idle, :idle, challenge]),
    (Opening.link(none), [LinkState.broken; 4]),
    (Opening.link(cleared_game), [LinkState.invitation(Entry(cleared_game)); 4]),
    (Opening.challenge(sent), [LinkState.challenge(110); 4]),
  ] {
    expect before.map(state => state.after(opening, :cottage)) == after
  }
}
