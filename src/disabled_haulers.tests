// A disabled hauler gets no mail and can't sign in, and the planner has to know that.
import calls { Seen }
import test_tabs { BrowserTab, css }
import server/scenarios { checkpoint, kill, set_peer, start, wait }
import ./helpers/loads { booked, cards, latest, proposed }
import ./helpers/mailbox { mails }
import ./helpers/sample_plant { open_plant }
import ./helpers/screens { figures }
import ./helpers/users { invited }
import ./main { play }
import ./people
import ./planning

with scenarios, test_tabs

const load = "50,000 L on Thu 4 Mar"
const no_answer = "ann is disabled, and can't answer."
const wont_be_told = "ann is disabled and won't be told, so let them know yourself."

fn runs_short(tab: BrowserTab) -> Text { copy figures(tab)[2] }

fn choose_day(tab: BrowserTab, day: Int) {
  tab.click("Propose a date for {load}")
  tab.click(css("input[value='2027-03-{day.zero_pad(2)}']"))
}

test "a disabled hauler's load can't be moved, and canceling it says that they won't be told" {
  play(() => {
    (planner, (ann, ann_id)) = (open_plant(), invited("ann"))
    deal = booked(planner, ann, 4, 50_000)
    tab = planner.open_tab("/")
    tab.click("Booked (1)")
    choose_day(tab, 5)
    planner.send(Server.people.set_disabled(ann_id, true))
    wait(5s)
    since = checkpoint()
    tab.click("Send proposal")
    expect tab.is_visible(no_answer) and latest(planner, deal).proposed_day is none
    tab.press("escape")
    expect tab.texts(css(".offer .badge")) == ["Booked", "Hauler disabled"]
    expect tab.texts(css(".offer button")) == ["Cancel"]
    expect runs_short(tab) == "Wed 10 Mar"

    tab.click("Cancel {load}")
    expect tab.texts(css("dialog p"))
      == ["It will no longer count toward the level. {wont_be_told}"]
    tab.click("Cancel load")
    expect runs_short(tab) == "Fri 5 Mar"
    wait(15m)
    expect mails("ann", since).is_empty()
  })
}

test "an earlier proposal can be taken back, and enabling the hauler puts everything back" {
  play(() => {
    (planner, (ann, ann_id)) = (open_plant(), invited("ann"))
    deal = proposed(planner, booked(planner, ann, 4, 50_000), 5)
    planner.send(Server.people.set_disabled(ann_id, true))
    tab = planner.open_tab("/")
    tab.click("With haulers (1)")
    expect tab.is_visible("Hauler disabled")
    tab.click("Take back the proposal for {load}")
    expect latest(planner, deal).proposed_day is none

    tab.click("Booked (1)")
    wait(5s)
    since = checkpoint()
    planner.send(Server.people.set_disabled(ann_id, false))
    wait(5s)
    expect not tab.is_visible("Hauler disabled")
    choose_day(tab, 5)
    tab.click("Send proposal")
    wait(5s)
    expect mails("ann", since) == ["Admin proposed Fri 5 Mar for 50,000 L from ann."]
  })
}

test "a disabled hauler's load can be signed for" {
  play(() => {
    (planner, (ann, ann_id)) = (open_plant(), invited("ann"))
    _ = booked(planner, ann, 1, 50_000)
    planner.send(Server.people.set_disabled(ann_id, true))
    tab = planner.open_tab("/")
    tab.click("Booked (1)")
    tab.click("Sign for 50,000 L on Mon 1 Mar")
    tab.click("Sign for load")
    expect tab.is_visible("Booked (0)") and runs_short(tab) == "Wed 10 Mar"
  })
}

type Change = propose | cancel
type Disabled = not_at_all | beforehand | while_asked | and_enabled

test "after any change, either the hauler is mailed or the planner is told that they won't be" {
  set_time_limit(2m)
  play(() => {
    (planner, (ann, ann_id)) = (open_plant(), invited("ann"))
    (change, disabled) = (Change.all[each(0..2)], Disabled.all[each(0..Disabled.all.size)])
    (has_proposal, is_late) = (each(false, true), each(false, true))
    deal = booked(planner, ann, 4, 50_000)
    if has_proposal { _ = proposed(planner, deal, 8) }
    wait(if is_late { 96h } else { 5s })
    if disabled is :beforehand | :and_enabled {
      planner.send(Server.people.set_disabled(ann_id, true))
    }

    if disabled is :and_enabled { planner.send(Server.people.set_disabled(ann_id, false)) }
    (tab, since, before) = (planner.open_tab("/"), checkpoint(), latest(planner, deal))
    tab.click(if has_proposal { "With haulers (1)" } else { "Booked (1)" })
    if change is :propose and disabled is :beforehand {
      expect not tab.is_visible("Propose a date for {load}")
      return
    }

    if change is :propose { choose_day(tab, 9) } else { tab.click("Cancel {load}") }
    question = tab.screen()
    if disabled is :while_asked { planner.send(Server.people.set_disabled(ann_id, true)) }
    tab.click(if change is :propose { "Send proposal" } else { "Cancel load" })
    answer = tab.screen()
    wait(1m)

    can_hear = disabled is :not_at_all | :and_enabled
    expect mails("ann", since).size == if can_hear { 1 } else { 0 }
    expect "{question}{answer}".contains("ann is disabled") == not can_hear
    expect promises(if disabled is :while_asked { answer } else { question + answer }) == can_hear
    is_changed = not cards(planner).any(card => card.deal == before)
    expect is_changed == (can_hear or change is :cancel)
  })
}

fn promises(screen: Str) -> Bool {
  screen.contains("will see") or screen.contains("has been asked")
}

test "mail that was held up when a hauler was disabled is never sent, even after a restart" {
  play(() => {
    (planner, (ann, ann_id)) = (open_plant(), invited("ann"))
    since = checkpoint()
    set_peer("smtp", :down)
    deal = booked(planner, ann, 4, 50_000)
    wait(1m)
    planner.send(Server.people.set_disabled(ann_id, true))
    set_peer("smtp", :ok)
    wait(1h)
    kill()
    start([])
    tab = planner.open_tab("/")
    tab.click("Booked (1)")
    expect tab.is_visible("Hauler disabled") and mails("ann", since).is_empty()

    planner.send(Server.people.set_disabled(ann_id, false))
    _ = planner.send(Server.planning.cancel(Seen.of(deal)))
    wait(15m)
    expect mails("ann", since) == ["Admin canceled 50,000 L from ann for Thu 4 Mar."]
  })
}

test "the warning comes after canceling just if the question lacked it, and stays" {
  play(() => {
    (planner, (ann, ann_id)) = (open_plant(), invited("ann"))
    _ = booked(planner, ann, 4, 50_000)
    (disabling, was_warned) = (Server.people.set_disabled(ann_id, true), each(true, false))
    if was_warned { planner.send(disabling) }
    tab = planner.open_tab("/")
    tab.click("Booked (1)")
    tab.click("Cancel {load}")
    if not was_warned { planner.send(disabling) }
    wait(15s)  // so that the card behind the question has caught up
    tab.click("Cancel load")
    wait(5m)
    expect tab.screen().contains(wont_be_told) == not was_warned
  })
}
