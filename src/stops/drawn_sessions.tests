// Plays drawn sessions at the Review screen, with other people at work meanwhile. A press has to be
// stopped just when someone else has changed what it's about since it was last stopped.
import test_server { NetworkMode }
import test_tabs { BrowserTab }
import server/scenarios { TestClient, wait }
import ../accepting_all { CampsAfterBatch }
import ../account { signed_in }
import ../entry_log
import ../forecasts { Pending }
import ../handing_in
import ../returning
import ../review_page { begin_return }
import ../sample { camp_named, on_5_march }

// Entries are all at two camps, and on two days, so that they often change each other's cards.
data Slip { kind: SlipKind, is_at_toro: Bool, is_today: Bool }

type SlipKind = count | carried | used_up

// Picks one of the entries that a step could be about.
type Pick = Int where 0 <= it < 12

// What Ana or the leader does.
type Deed = hand_in(Slip) | withdraw(Pick) | accept(Pick) | send_back(Pick) | pack_up_or_set_up

// When a deed falls against the press that it comes with.
type Timing = just_before | long_before | before_it_arrives | before_its_reply | reply_is_lost

type Press = accept(Pick) | send_back(Pick) | accept_all

data Turn { handed_in: Slip?, deed: Deed?, timing: Timing, press: Press }

type Button = accept(Int) | send_back(Int)

// `due` has the buttons whose next press should be stopped.
data Session {
  ana: TestClient,
  leader: TestClient,
  tab: BrowserTab,
  due: Set<Button> = Set(),
  has_shown_accept_all: Bool = false,
  is_accept_all_due: Bool = false,
}

fn Session.cards(self) -> Map<Int, Pending> {
  Map.of(@leader.send(Server.forecasts.queue()), it => (it.entry.number, copy it))
}

fn Session.entry(self, number: Int) -> entry_log.Entry { @ana.send(Server.entry_log.one(number)) }

fn picked(pick: Pick, numbers: [Int]) -> Int? { numbers.get(pick % max(numbers.size, 1)) }

// No two have the same amounts, so no Accept happens to undo someone else's change.
fn hand_in(ana: TestClient, slip: Slip) {
  (here, there) = if slip.is_at_toro { ("Toro", "Icefield") } else { ("Icefield", "Toro") }
  if not camp_named(ana, "Icefield").is_standing
      and (slip.kind is :carried or not slip.is_at_toro) {
    return
  }

  day = if slip.is_today { "2027-03-05" } else { "2027-03-04" }
  meals = ana.send(Server.entry_log.list()).size
  _ = match slip.kind {
    :count => sample.count_at(ana, here, day, meals, 1)
    :carried => sample.carry(ana, here, there, day, meals, 0)
    :used_up => sample.use_up(ana, here, day, meals, 0)
  }
}

fn Session.send(self, deed: Deed) {
  waiting = @cards().keys()
  match deed {
    :hand_in(slip) => hand_in(@ana, slip)
    :withdraw(pick) => if picked(pick, waiting) is some(number) {
      @ana.send(Server.handing_in.withdraw(number))
    }
    :accept(pick) => if picked(pick, waiting) is some(number) { sample.accept(@leader, number) }
    :send_back(pick) => {
      log = @ana.send(Server.entry_log.list()).filter(it => it.status is :waiting | :accepted)
      if picked(pick, log.map(it => it.number)) is some(number) {
        sample.send_back(@leader, number, "Recount it.")
      }
    }
    :pack_up_or_set_up => if camp_named(@ana, "Icefield").is_standing {
      sample.pack_up_icefield(@leader)
    } else {
      sample.set_up_icefield_again(@leader)
    }
  }
}

fn Session.let_happen(edit self, deed: Deed?) {
  it = deed else return
  before = @cards()
  @send(it)
  after = @cards()
  if @has_shown_accept_all and after.keys() != before.keys() { @is_accept_all_due = true }
  for number, card in after {
    was = before.get(number) else continue
    if was.at_camps != card.at_camps { @due.add(:accept(number)) }
    if was.entry != card.entry { @due.add(:send_back(number)) }
  }
}

fn Session.wait(edit self, time: Duration) {
  wait(time)
  if @tab.is_visible("Accept all") { @has_shown_accept_all = true }
}

// `meanwhile` happens before the server gets the press.
fn Session.press(edit self, button: Button, meanwhile: Deed?) {
  number = match button {
    :accept(it) | :send_back(it) => it
  }

  noun = @entry(number).tally.noun()
  if button is :accept(_) {
    @tab.click("Accept {noun} {number}")
  } else {
    begin_return(@tab, "Return {noun} {number}", "?")
    @tab.click("Return it")
  }

  sums = @leader.send(Server.returning.if_returned(number))
  @let_happen(meanwhile)
  if @leader.send(Server.returning.if_returned(number)) != sums and button is :send_back(_) {
    @due.add(button)
  }

  if meanwhile is not none { wait(1500ms) }
  has_worked = @entry(number).review?.reviewer == "quim"
  if has_worked or @entry(number).status is :waiting { expect has_worked == not @due.has(button) }

  @due.swap_remove(button)
}

// Returns none if the server wouldn't take all of those.
fn Session.camps_after(self, numbers: List<Int>) -> CampsAfterBatch? {
  if numbers.any(number => @entry(number).status is not :waiting) { return none }
  @leader.send(Server.accepting_all.if_all_accepted(numbers)).after
}

fn Session.accept_all(edit self, meanwhile: Deed?) {
  numbers = @cards().keys()
  (asked, was_due) = (@camps_after(numbers), replace(edit @is_accept_all_due, false))
  @tab.click("Accept all")
  @tab.click("Accept them all")
  is_refused = if meanwhile is none {
    false
  } else {
    @let_happen(meanwhile)
    @camps_after(numbers) != asked
  }

  if meanwhile is not none { wait(1500ms) }
  has_worked = numbers.any(number => @entry(number).review?.reviewer == "quim")
  expect has_worked == not (was_due or is_refused)

  // The server's answer comes with what happened meanwhile, but the page's own stop is at once.
  if not was_due { @is_accept_all_due = false }
  if has_worked { @has_shown_accept_all = false }
}

fn Session.play(edit self, turn: Turn) {
  @let_happen(turn.handed_in.map(slip => Deed.hand_in(slip)))
  @wait(3s)
  if turn.timing is :just_before | :long_before { @let_happen(turn.deed) }
  @wait(if turn.timing is :long_before { 11m } else { 3s })

  waiting = @cards().keys()
  if waiting.size < (if turn.press is :accept_all { 2 } else { 1 }) { return }
  button: Button? = match turn.press {
    :accept(pick) => :accept(waiting[pick % waiting.size])
    :send_back(pick) => :send_back(waiting[pick % waiting.size])
    :accept_all => none
  }

  meanwhile = if turn.timing is :before_it_arrives { turn.deed } else { none }
  network: NetworkMode = match turn.timing {
    :before_it_arrives if meanwhile is not none => :late_request(1s)
    :before_its_reply => :late_reply(1500ms)
    :reply_is_lost => :lost_reply(1)
    else => :ok
  }

  @tab.set_network(network, optional: true)
  if button is some(it) { @press(it, meanwhile) } else { @accept_all(meanwhile) }
  if turn.timing is :before_its_reply | :reply_is_lost { @let_happen(turn.deed) }
  @wait(5s)

  // A stop covers the changes up to the try that was answered, which may have been the second.
  if turn.timing is :reply_is_lost and button is some(it) { @due.swap_remove(it) }
  @tab.set_network(:ok)
  if @tab.is_visible("Cancel") { @tab.click("Cancel") }
}

test "a press is stopped once for someone else's change, and never for the quartermaster's own" (
  slips: [Slip; 5],
  turns: [Turn; 6],
  ends_with_all: Bool,
) with scenarios, test_tabs {
  set_time_limit(5m)
  on_5_march((quim, ana, _) => {
    for slip in slips { hand_in(ana, slip) }
    var session = Session { ana, leader: signed_in("admin"), tab: quim.open_tab("/review") }
    session.wait(1s)
    for turn in turns { session.play(turn) }
    while session.cards().keys().first() is some(number) {
      if ends_with_all and session.cards().size >= 2 {
        session.accept_all(none)
      } else {
        session.press(:accept(number), none)
      }

      wait(1s)
    }
  })
}
