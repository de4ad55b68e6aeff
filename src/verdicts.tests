import tasks
import test_tabs { css }
import server/scenarios { becomes_true }
import ./helpers {
  enter, explaining, head_buyer, invited, joined, opened, sold, take_name, verdict_on, vote,
  voted_on,
}
import ./main { play }
import ./people
import ./samples
import ./voting

with scenarios, test_tabs

test "votes and reasons reach nobody until the close, and then everybody" {
  play(() => {
    (hale, ali, can) = (head_buyer(), joined("Ali"), joined("Can"))
    coat = opened(hale, "Coat")
    vote(hale, coat, :yes)
    vote(can, coat, :yes)
    vote(ali, coat, :no)
    _ = ali.send(explaining(coat, :no, "Too heavy for İzmir"))
    (office, tab) = (hale.open_tab("/samples/{coat}"), can.open_tab("/samples/{coat}"))
    expect office.is_visible("Voted so far: 3, in a team of 4.")
    expect not (office.received_text() + tab.received_text()).contains("Too heavy")

    office.click("Close the vote")
    office.click("Close it")
    expect becomes_true(15s, () => tab.is_visible("Too heavy for İzmir"))
    expect tab.texts(css("#weighted strong, #weighted p")) == ["Yes", "10 for, 5 against"]
    expect tab.texts(css("#plain strong, #plain p")) == ["Yes", "2 for, 1 against"]
    expect tab.texts(css("#said-yes b")) == ["Can (you)", "Hale"]
    expect tab.texts(css("#said-no b")) == ["Ali"]
    expect tab.has_text(css("main"), "Closed by Hale on Mar 1, 2027.")
    expect can.send(Server.samples.list_open()).is_empty()
  })
}

test "a closed vote takes no more votes, and can't be closed again or withdrawn" {
  play(() => {
    (hale, ali) = (head_buyer(), joined("Ali"))
    coat = opened(hale, "Coat")
    vote(ali, coat, :yes)
    hale.send(Server.verdicts.close(coat))
    closed = "The vote on this sample has already closed."
    expect vote(ali, coat, :no) fails e and e.message == closed
    expect ali.send(explaining(coat, :yes, "Hindsight")) fails e and e.message == closed
    expect ali.send(Server.voting.take_back(coat)) fails e and e.message == closed
    expect hale.send(Server.verdicts.close(coat)) fails e and e.message == closed
    expect hale.send(Server.samples.withdraw(coat)) fails e and e.message == closed
  })
}

test "only a head buyer closes a vote, and only one that has votes" {
  play(() => {
    (hale, ali) = (head_buyer(), joined("Ali"))
    coat = opened(hale, "Coat")
    expect hale.open_tab("/samples/{coat}").is_disabled("Close the vote")
    expect hale.send(Server.verdicts.close(coat)) fails e and e.message.contains("Nobody has voted")
    vote(ali, coat, :yes)
    expect not ali.open_tab("/samples/{coat}").is_visible("Close the vote")
    expect ali.send(Server.verdicts.close(coat)) fails e and e.kind is :forbidden
  })
}

test "someone whose vote arrives just after the close is told so" {
  play(() => {
    hale = head_buyer()
    coat = opened(hale, "Coat")
    vote(hale, coat, :yes)
    tab = joined("Ali").open_tab("/")
    tab.set_network(:late_request(2s))
    tab.click("No to Coat")
    hale.send(Server.verdicts.close(coat))
    expect becomes_true(10s, () => tab.is_visible("The vote on this sample has already closed."))
    expect verdict_on(hale, coat).plain == Tally { yes: 1, no: 0 }
  })
}

test "when votes race the close, just those that were accepted are counted" {
  play(() => {
    hale = head_buyer()
    (coat, team) = (opened(hale, "Coat"), ["Ali", "Can", "Ece", "Nur"].map(name => joined(name)))
    vote(hale, coat, :no)
    simulate(only: [], () => {
      replies = tasks.map_index(team.size + 1, i => {
        if i == team.size { return hale.post_call(Server.verdicts.close(coat)) }
        team[i].post_call(Server.voting.cast(coat, :yes))
      })

      accepted = replies[..team.size].count(reply => reply.status() == 200)
      expect verdict_on(hale, coat).plain == Tally { yes: accepted, no: 1 }
    })
  })
}

test "a change of mind that races the close counts only if it was accepted" {
  play(() => {
    (hale, ali) = (head_buyer(), joined("Ali"))
    coat = opened(hale, "Coat")
    vote(ali, coat, :no)
    replies = simulate(only: [], () => {
      tasks.map_index(2, i => {
        if i == 0 { return ali.post_call(Server.voting.cast(coat, :yes)) }
        hale.post_call(Server.verdicts.close(coat))
      })
    })

    counted = if replies[0].status() == 200 { Choice.yes } else { Choice.no }
    expect verdict_on(hale, coat).votes.map(it => it.choice) == [counted]
  })
}

test "a close is saved whole and once, even if the server crashes or its disk fails" {
  play(() => {
    (hale, ali) = (head_buyer(), joined("Ali"))
    coat = opened(hale, "Coat")
    vote(ali, coat, :yes)
    same_call = hale.with_header("idempotency-key", "closing")
    _ = simulate(() => same_call.post_call(Server.verdicts.close(coat)))
    same_call.send(Server.verdicts.close(coat))
    expect verdict_on(ali, coat).weighted == Tally { yes: 5, no: 0 }
  })
}

test "the vote of someone who has left still counts, and an even split is a tie" {
  play(() => {
    (hale, (ali, ali_id)) = (head_buyer(), invited("Ali"))
    coat = opened(hale, "Coat")
    vote(ali, coat, :yes)
    vote(hale, coat, :no)
    hale.send(Server.people.set_disabled(ali_id, true))
    expect vote(ali, coat, :no) fails e and e.kind is :signed_out
    expect hale.send(Server.people.team_size()) == 2
    hale.send(Server.verdicts.close(coat))
    expect hale.open_tab("/samples/{coat}").texts(css(".count strong")) == ["Tie", "Tie"]
  })
}

test "a verdict and its sales keep the names that people had, beside today's" {
  play(() => {
    (hale, ali, can, ece) = (head_buyer(), joined("Ali"), joined("Can"), joined("Ece"))
    coat = voted_on(hale, "Coat", [ali], [can])
    enter(hale, coat, sold(150))
    take_name(ali, "Ali Kaya")
    take_name(can, "Ali")
    take_name(hale, "Hale Demir")

    tab = ece.open_tab("/samples/{coat}")
    expect tab.texts(css("#said-yes b")) == ["Ali (now Ali Kaya)"]
    expect tab.texts(css("#said-no b")) == ["Can (now Ali)"]
    expect tab.has_text(css("main"), "Closed by Hale (now Hale Demir) on Mar 1, 2027.")

    enter(hale, coat, sold(160))
    take_name(can, "Can")
    tab.reload()
    tab.click("Who entered what")
    expect tab.texts(css("#log small")).map(line => Text(line.cut_text(" · ").0))
      == ["Hale Demir", "Hale (now Hale Demir)"]
    expect tab.texts(css("#said-no b")) == ["Can"]
  })
}

test "a name that was borrowed for one vote hides nobody, in either language" {
  play(() => {
    (hale, can) = (head_buyer(), joined("Can"))
    coat = opened(hale, "Coat")
    vote(can, coat, :no)
    take_name(can, "Ali")
    hale.send(Server.verdicts.close(coat))
    take_name(can, "Can")
    expect can.open_tab("/samples/{coat}").texts(css("#said-no b")) == ["Ali (now Can) (you)"]
    expect hale.open_tab("/samples/{coat}?lang=tr").texts(css("#said-no b")) == ["Ali (şimdi Can)"]
  })
}
