// A board with more than one maintainer.
import server/scenarios { start }
import ./support/clients {
  Inbox, declare, ending_in, log_in, offer, remove, sign_up, want, with_server,
}

test "a new name in the settings adds a maintainer, and neither can remove the other"
    with scenarios {
  with_server(() => {
    emmy = log_in("emmy")
    var inboxes = [Inbox { member: sign_up("ann") }, Inbox { member: sign_up("bob") }]
    (requests, lemma) = (inboxes.map(inbox => want(inbox.member, "r(1)")), offer(emmy, "r(?n)"))
    for edit inbox in inboxes { _ = inbox.expect_kinds(["match"]) }

    start(["MAINTAINER_NAME=sofia", "MAINTAINER_PASSWORD=sofia password"])
    sofia = log_in("sofia")
    expect declare(emmy, []).status() == 200 and declare(sofia, []).status() == 200
    expect remove(emmy, "sofia").status() == 403 and remove(sofia, "emmy").status() == 403

    expect sofia.delete("/statements/{lemma}").status() == 204
    for index, edit inbox in inboxes { _ = ending_in(inbox.poll(), requests[index]) }
  })
}
