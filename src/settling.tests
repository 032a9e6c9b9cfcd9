import tasks
import test_tabs { css }
import server/scenarios { kill, start }
import ./account { joined, signed_in }
import ./main { play }
import ./railway {
  amounts_paid, clerk, latest_claim, offer_on, open_railway, rejection_of, settlement_of,
  top_ups_due, voi_times,
}
import ./desk
import ./details
import ./log
import ./rates
import ./top_ups

test "a settled ticket can't be settled, claimed, withdrawn or rejected, even after a restart"
    with scenarios {
  play(() => {
    (line, amina, wanjiru) = (open_railway(), joined("amina"), clerk())
    id = amina.send(line.claim_for("KR1001", "Voi", 700))
    line.arrive("Voi", "2027-02-28 01:05")
    settling = settlement_of(wanjiru, id)
    wanjiru.send(settling)
    kill()
    start([])

    expect wanjiru.send(settling) fails e and e.message == "This claim has already been settled."
    expect wanjiru.send(rejection_of(wanjiru, id, "Oops")) fails e and e.message.contains("settled")
    expect amina.send(Server.claims.withdraw(id)) fails e and e.message.contains("settled")
    for passenger in [copy amina, joined("baraka")] {
      expect passenger.send(line.claim_for("kr 1001", "Nairobi", 1_500)) fails e
        and e.message == "This ticket has already been settled."
    }

    expect amounts_paid(amina, id) == [350]
  })
}

test "two clerks settle two people's claims for one ticket at once, and only one is paid"
    with scenarios {
  play(() => {
    (line, clerks) = (open_railway(), [clerk(), clerk("kip")])
    line.arrive("Voi", "2027-02-28 01:05")
    passengers = [joined("amina"), joined("baraka")]
    ids = passengers.map(passenger => passenger.send(line.claim_for("KR1001", "Voi", 700)))
    decisions = ids.map(id => settlement_of(clerks[0], id))
    simulate(only: [], () => {
      replies = tasks.map_index(2, i => clerks[i].post_call(decisions[i]))
      (winner, loser) = if replies[0].status() == 200 { (0, 1) } else { (1, 0) }
      expect replies[loser].contains("settled on another claim")
      expect amounts_paid(passengers[winner], ids[winner]) == [350]
      expect amounts_paid(passengers[loser], ids[loser]).is_empty()
      expect latest_claim(passengers[loser]).stage is :duplicate
      expect latest_claim(passengers[loser]).granted is none
    })
  })
}

test "a settlement that races a correction and a withdrawal leaves nobody short" with scenarios {
  play(() => {
    (line, amina, wanjiru) = (open_railway(), joined("amina"), clerk())
    line.arrive("Voi", "2027-02-28 00:15")
    id = amina.send(line.claim_for("KR1001", "Voi", 700))
    settling = settlement_of(wanjiru, id)
    later = calls.Edit.of(voi_times("2027-02-28 00:15"), voi_times("2027-02-28 02:00"))
    simulate(only: [], () => {
      replies = tasks.map_index(3, i => match i {
        0 => wanjiru.post_call(settling)
        1 => amina.post_call(Server.claims.withdraw(id))
        else => line.controller.post_call(Server.log.correct(line.stop("Voi"), later, "Misheard"))
      })

      accepted = replies.map(reply => reply.status() == 200)
      if accepted[0] {
        expect accepted == [true, false, true] and amounts_paid(amina, id) == [175]
        expect top_ups_due(wanjiru).map(it => it.worth) == [700]
      } else {
        expect accepted == [false, true, true] and amounts_paid(amina, id).is_empty()
        expect latest_claim(amina).stage is :withdrawn
      }
    })
  })
}

test "a settlement is paid once, even if the server crashes or its disk fails" with scenarios {
  set_time_limit(2m)
  play(() => {
    (line, amina, wanjiru) = (open_railway(), joined("amina"), clerk())
    line.arrive("Voi", "2027-02-28 01:05")
    id = amina.send(line.claim_for("KR1001", "Voi", 700))
    (same_call, settling) =
      (wanjiru.with_header("idempotency-key", "once"), settlement_of(wanjiru, id))
    _ = simulate(() => same_call.post_call(settling))
    same_call.send(settling)
    expect amounts_paid(amina, id) == [350]
  })
}

test "a clerk is stopped if the time has changed, or the ticket has another claim, since they looked"
    with scenarios {
  play(() => {
    (line, amina, wanjiru) = (open_railway(), joined("amina"), clerk())
    line.arrive("Voi", "2027-02-28 01:05")
    id = amina.send(line.claim_for("KR1001", "Voi", 700))
    behind = settlement_of(wanjiru, id)
    if each(true, false) {
      line.correct("Voi", "2027-02-28 00:15")
    } else {
      _ = joined("baraka").send(line.claim_for("KR1001", "Voi", 700))
    }

    expect wanjiru.send(behind) fails e and e.code == "changed_elsewhere"
    expect amounts_paid(amina, id).is_empty()
  })
}

test "two clerks each reject one of a ticket's two claims at once, and one claim is left"
    with scenarios {
  play(() => {
    (line, clerks) = (open_railway(), [clerk(), clerk("kip")])
    passengers = [joined("amina"), joined("baraka")]
    ids = passengers.map(passenger => passenger.send(line.claim_for("KR1001", "Voi", 700)))
    decisions = ids.map(id => rejection_of(clerks[0], id, "The other claim will be paid."))
    simulate(only: [], () => {
      replies = tasks.map_index(2, i => clerks[i].post_call(decisions[i]))
      expect replies.count(reply => reply.status() == 200) == 1
      expect passengers.count(it => latest_claim(it).stage is :waiting_for_time) == 1
    })
  })
}

test "a newly logged arrival stops a rejection, even on a day with no rates" with scenarios {
  play(() => {
    (line, amina, wanjiru) = (open_railway(), joined("amina"), clerk())
    line.controller.send(Server.rates.remove(Seen.of(amina.send(Server.rates.list())[0])))
    behind = rejection_of(wanjiru, amina.send(line.claim_for("KR1001", "Voi", 700)), "Cancelled")
    line.arrive("Voi", "2027-02-28 01:05")
    expect wanjiru.send(behind) fails e and e.code == "changed_elsewhere"
  })
}

test "a clerk can't name an amount, or borrow another stop's time" with scenarios {
  play(() => {
    (line, amina, wanjiru) = (open_railway(), joined("amina"), clerk())
    line.arrive("Voi", "2027-02-28 01:05")
    offer = offer_on(wanjiru, amina.send(line.claim_for("KR1001", "Voi", 700)))
    padded = Offer { ..offer, assessment: Assessment { ..offer.assessment, worth: 700 } }
    expect wanjiru.send(Server.settling.settle(Seen.of(padded))) fails e
      and e.code == "changed_elsewhere"
    borrowed = Offer { ..offer, claim_id: amina.send(line.claim_for("KR1002", "Emali", 700)) }
    expect wanjiru.send(Server.settling.settle(Seen.of(borrowed))) fails e
      and e.message.contains("still waiting")
  })
}

test "only a clerk decides a claim, and never their own" with scenarios {
  play(() => {
    line = open_railway()
    traveller = if each(true, false) { clerk() } else { signed_in("admin") }
    line.arrive("Voi", "2027-02-28 01:05")
    id = traveller.send(line.claim_for("KR1001", "Voi", 700))
    settling = settlement_of(traveller, id)
    for person in [copy traveller, copy line.controller, joined("mal")] {
      expect person.send(settling) fails e and e.kind is :forbidden
      expect person.send(rejection_of(traveller, id, "No")) fails e and e.kind is :forbidden
    }

    expect not traveller.send(Server.details.of(id)).summary.may_decide
    expect not line.controller.send(Server.details.of(id)).summary.may_decide
  })
}

test "a rejected claim leaves its ticket free to be claimed properly" with scenarios {
  play(() => {
    (line, amina, wanjiru) = (open_railway(), joined("amina"), clerk())
    line.arrive("Voi", "2027-02-28 01:05")
    wrong = amina.send(line.claim_for("KR1001", "Voi", 7_000))
    behind = settlement_of(wanjiru, wrong)
    wanjiru.send(rejection_of(wanjiru, wrong, "The fare was KSh 700."))
    expect wanjiru.send(behind) fails e and e.message == "This claim has been rejected."
    right = amina.send(line.claim_for("KR1001", "Voi", 700))
    wanjiru.send(settlement_of(wanjiru, right))
    expect amounts_paid(amina, right) == [350] and amounts_paid(amina, wrong).is_empty()
  })
}

test "a clerk who has claimed a ticket can't decide a rival's claim, and another clerk can"
    with scenarios, test_tabs {
  play(() => {
    (line, amina, kip) = (open_railway(), joined("amina"), clerk("kip"))
    rival = if each(true, false) { clerk() } else { signed_in("admin") }
    line.arrive("Voi", "2027-02-28 01:05")
    id = amina.send(line.claim_for("KR1001", "Voi", 700))
    own = rival.send(line.claim_for("kr-1001", "Voi", 700))
    decisions = [rejection_of(kip, id, "No"), settlement_of(kip, id)]
    for decision in decisions { expect rival.send(decision) fails e and e.kind is :forbidden }

    tab = rival.open_tab("/claim/{id}")
    expect tab.is_visible("Ready for a clerk") and tab.count(css(".outcome button")) == 0
    expect rival.send(Server.desk.next_ready(own)) is none
    kip.send(decisions[each(0, 1)])
  })
}

test "a clerk's closed claim is no bar to deciding its ticket, nor a decision to claiming it"
    with scenarios {
  play(() => {
    (line, amina, wanjiru) = (open_railway(), joined("amina"), clerk())
    id = amina.send(line.claim_for("KR1001", "Voi", 700))
    wanjiru.send(Server.claims.withdraw(wanjiru.send(line.claim_for("KR1001", "Voi", 700))))
    wanjiru.send(rejection_of(wanjiru, id, "No"))
    _ = wanjiru.send(line.claim_for("KR1001", "Voi", 700))
    expect latest_claim(wanjiru).stage is :waiting_for_time
  })
}

test "a clerk whose claim lost to another can still top that one up" with scenarios {
  play(() => {
    (line, amina, wanjiru, kip) = (open_railway(), joined("amina"), clerk(), clerk("kip"))
    line.arrive("Voi", "2027-02-28 00:15")
    id = amina.send(line.claim_for("KR1001", "Voi", 700))
    _ = wanjiru.send(line.claim_for("KR1001", "Voi", 700))
    kip.send(settlement_of(kip, id))
    line.correct("Voi", "2027-02-28 01:05")
    expect wanjiru.send(Server.details.of(id)).summary.may_decide
    wanjiru.send(Server.top_ups.pay(Seen.of(top_ups_due(wanjiru))))
    expect amounts_paid(amina, id) == [175, 175]
  })
}
