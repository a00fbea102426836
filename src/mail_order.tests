// Whatever the relay and the server do, each person is mailed every decision about a load, in the
// order that they were made.
import calls { Seen }
import tasks
import server/scenarios { Checkpoint, TestClient, checkpoint, kill, set_peer, start, wait }
import ../share/wording { day_text }
import ./board { Card }
import ./helpers/loads { accepting, booked, cards, offered, proposed }
import ./helpers/mailbox { answer_mail_to, mails, put_off }
import ./helpers/sample_plant { march, open_plant }
import ./helpers/users { joined }
import ./main { play }
import ./moving
import ./planning

with scenarios

table Load | hauler: Str | liters: Int {
  first    | "ann"       | 111
  second   | "ann"       | 222
  third    | "bo"        | 333
}

table Pause | length: Duration {
  instant   | 0s
  seconds   | 3s
  minutes   | 4m
}

type Relay = up | down | silent | putting_off_ann
type Decision = propose | retract | book_or_cancel

// Each step sets the relay, makes a decision, lets time pass, and may kill the server.
data Step { relay: Relay, load: Load, decision: Decision, pause: Pause, is_killed: Bool }

fn set_relay(relay: Relay) {
  match relay {
    :up => set_peer("smtp", :ok, optional: true)
    :down => set_peer("smtp", :down, optional: true)
    :silent => set_peer("smtp", :stall, optional: true)
    :putting_off_ann => answer_mail_to("ann", put_off)
  }
}

// Returns what the hauler should be told. With no proposal to take back, it makes one.
fn decide(planner: TestClient, card: Card, decision: Decision, new_day: Int) -> Text {
  (seen, load) = (Seen.of(card.deal), "{card.deal.liters} L from {card.hauler}")
  match decision {
    :book_or_cancel if card.deal.stage is :booked => {
      _ = planner.send(Server.planning.cancel(seen))
      "Admin canceled {load} for Wed 3 Mar."
    }
    :book_or_cancel => {
      planner.send(accepting(card.deal))
      "Admin booked {load} for Wed 3 Mar."
    }
    :retract if card.deal.proposed_day is not none => {
      planner.send(Server.moving.retract(seen))
      "Admin took back the proposed date for {load}."
    }
    else => {
      _ = proposed(planner, card.deal, new_day)
      "Admin proposed {day_text(march(new_day))} for {load}."
    }
  }
}

// A mail that the relay took just before a crash is sent again, so this leaves out a repeat that
// comes right after it.
fn told_about(load: Load, since: Checkpoint) -> List<Text> {
  var told = List<Text>()
  for line in mails(load.hauler, since) {
    if line.contains("{load.liters} L") and told.last() != line { told.push(line) }
  }

  told
}

test "every decision about a load is mailed, in order" (steps: [Step; 8]) {
  set_time_limit(2m)
  play(() => {
    (planner, ann, bo, since) = (open_plant(), joined("ann"), joined("bo"), checkpoint())
    _ = (offered(ann, 3, 111), offered(ann, 3, 222), offered(bo, 3, 333))
    var decided = List<(Load, Text)>()
    for at, step in steps {
      set_relay(step.relay)
      if cards(planner).first_where(it => it.deal.liters == step.load.liters) is some(card) {
        decided.push((step.load, decide(planner, card, step.decision, 4 + at)))
      }

      wait(step.pause.length)
      if step.is_killed {
        kill()
        start([])
      }
    }

    set_relay(:up)
    wait(20m)
    for load in Load.all {
      expect told_about(load, since) == decided.filter(it => it.0 == load).map(it => it.1)
    }
  })
}

test "a crash or a fault while mail is going out skips none, and keeps its order" {
  set_time_limit(2m)
  play(() => {
    (planner, ann, since) = (open_plant(), joined("ann"), checkpoint())
    set_relay(:down)
    deal = proposed(planner, booked(planner, ann, 3, 111), 5)
    wait(2s)
    _ = planner.send(Server.planning.cancel(Seen.of(deal)))
    set_relay(:up)
    simulate(() => wait(10s))
    wait(20m)
    expect told_about(:first, since) == [
      "Admin booked 111 L from ann for Wed 3 Mar.",
      "Admin proposed Fri 5 Mar for 111 L from ann.",
      "Admin canceled 111 L from ann for Wed 3 Mar.",
    ]
  })
}

test "planners who decide on several loads at once leave each load's mails in order" {
  set_time_limit(2m)
  play(() => {
    (planner, ann, bo, since) = (open_plant(), joined("ann"), joined("bo"), checkpoint())
    deals = [offered(ann, 3, 111), offered(ann, 3, 222), offered(bo, 3, 333)]
    simulate(only: [], () => {
      _ = tasks.map(deals, deal => proposed(planner, proposed(planner, deal, 5), 6))
      wait(5s)
    })

    for load in Load.all {
      expect told_about(load, since) == [
        "Admin proposed Fri 5 Mar for {load.liters} L from {load.hauler}.",
        "Admin proposed Sat 6 Mar for {load.liters} L from {load.hauler}.",
      ]
    }
  })
}
