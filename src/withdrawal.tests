// A scene would need more members than it's quick to sign up.
import ./mute { Mute }

test "a cleanup goes on until every mute of its lemma is cleared" {
  var state = State {}, tx = saved_state.fake_tx("", Moment.epoch())
  for n in 0..=mutes_per_change { state.mutes.put(("m{n}", "withdrawn"), Mute {}) }
  state.mutes.put(("m0", "other"), Mute {})
  state.cleanups.put("withdrawn", Cleanup { due: Moment.epoch() })
  while state.cleanups.has("withdrawn") { continue_cleanup(edit state, edit tx, "withdrawn") }
  expect state.mutes.size() == 1 and state.mutes.has(("m0", "other"))
}
