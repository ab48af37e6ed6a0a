// How a press of Accept, Accept all or Return is stopped. All three are sent from here.
//
// A press has to do what the quartermaster read. If someone else has changed that, it's *stopped*:
// nothing is saved, a message says why, and the next press works. A change is caught in two places:
// - The server catches one that hasn't reached the screen. Each press sends what was shown, as a
//   `Seen`, and is refused if that's no longer so.
// - A `Watch` catches one that has been drawn, but may not have been read. It keeps each version
//   that the screen has shown, and the press is stopped if they differ. The stop has then told the
//   quartermaster, so the watch starts again. A press that fails in any other way leaves it alone.
//
// Other screens leave the second job to `calls.deciding_on`. That loses a change in two ways, both
// through some other save: it takes whatever comes with the reply for the person's own doing, and
// it forgets a change that's ten minutes old by then. So it won't do for a card, which stays on the
// screen while others are reviewed.
//
// The presses differ in what they watch, and in who refuses them. Each says why below.
import calls { CallError, Seen }
import ../../share/supplies { Balance }
import ../../share/words { Reason }
import ../../src/accepting { Redrawn }
import ../../src/accepting_all { CampsAfterBatch }
import ../../src/entry_log { Entry }
import ../../src/forecasts { CampForecast, Pending }
import ../../src/returning

// The versions of something that the screen has shown, starting with the one that's taken as read.
type Watch<T> { versions: List<T> = [] }

fn Watch.add<T: Equal + Copy + Owned>(edit self, shown: T) {
  if @versions.last() != shown { @versions.push(shown) }
}

// The quartermaster's own change moves on what's taken as read, but only if it began from there.
// It may have been drawn already.
fn Watch.follow_own_change<T: Equal + Copy + Owned>(edit self, before: T, after: T) {
  if @versions.first() != before { return }
  if @versions.get(1) == after { @versions.remove(0) } else { @versions[0] = after }
}

fn Watch.has_changed<T: Equal>(self, shown: T) -> Bool { @versions.any(it => it != shown) }

// The server's `Seen` and `calls.deciding_on` both give this code.
fn is_stop(error: CallError) -> Bool { error.code == "changed_elsewhere" }

// Accept all is also stopped if one of its cards is no longer waiting. That refusal names the card,
// and has no code. Return can't go by the kind like this, since a blank reason is invalid too.
fn is_stop_of_all(error: CallError) -> Bool { is_stop(error) or error.kind is :invalid }

// These are the words of `calls.deciding_on`, so that a stop by the page always reads the same.
const stopped_by_the_page =
  "That wasn't saved, because this has changed since you opened it. Please check it and try again."

pub fn numbers_of(cards: [Pending]) -> List<Int> { cards.map(it => it.entry.number) }

pub fn offers_accept_all(queue: [Pending]) -> Bool { queue.size >= 2 }

// ## Accept and Accept all

// The screen has one of these, since each Accept can change the other cards.
pub helper accepting_from(queue: List<Pending>) {
  var cards = Map<Int, Watch<List<CampForecast>>>()  // by number

  // Which cards there are. That's watched from when Accept all first shows, until one goes through.
  live numbers = numbers_of(queue)
  var line_up: Watch<List<Int>>? = none

  task record {
    restart on queue

    if @line_up is none and offers_accept_all(queue) { @line_up = Watch {} }
    if edit @line_up is some(watch) { watch.add(@numbers) }

    waiting = Set.of(@numbers)
    @cards.retain((number, _) => waiting.has(number))
    for card in queue {
      @cards.get_or_insert(card.entry.number, Watch {}).add(card.at_camps)
    }
  }

  // This watches what the card says of its camps. The page has the server refuse, since a refusal
  // of its own would be over at once, and would let the second half of a double press through. It
  // sends no camps as seen, which can't be right, where an earlier version might have come true
  // again.
  pub fn accept(card: Pending) {
    number = card.entry.number
    has_changed = @cards.get(number) is some(watch) and watch.has_changed(card.at_camps)
    seen: List<CampForecast> = if has_changed { [] } else { card.at_camps }

    // allow(unchecked-edit): The watch knows whether a refresh has changed this.
    redrawn = await Server.accepting.accept(number, Seen.of(seen)) catch e {
      if is_stop(e) { take_card_as_read(number) }
      fail e
    }

    follow_cards(redrawn)
    note_own_review(number)
  }

  // This watches which cards there are, since its question says anew what they'd do. The page
  // refuses by itself, as the server doesn't know which cards the screen has had. A double press
  // can't get through, since the first half closes the question.
  pub fn accept_all(batch: List<Int>, asked: CampsAfterBatch) {
    if @line_up is some(watch) and watch.has_changed(@numbers) {
      take_line_up_as_read()
      fail calls.invalid(stopped_by_the_page)
    }

    // allow(unchecked-edit): No refresh changes the question, so this is as it was read.
    redrawn = await Server.accepting_all.accept_all(batch, Seen.of(asked)) catch e {
      if is_stop_of_all(e) { take_line_up_as_read() }
      fail e
    }

    follow_cards(redrawn)
    @line_up = none
    record.restart()
  }

  // A card that the quartermaster has accepted or returned is no news to them when it goes.
  pub fn note_own_review(number: Int) {
    if edit @line_up is some(watch) and copy watch.versions.first() is some(before) {
      watch.follow_own_change(before, before.filter(it => it != number))
    }
  }

  // Nor is what their Accept did to the other cards. Returning a card changes no other.
  fn follow_cards(redrawn: [Redrawn]) {
    for card in redrawn {
      if edit @cards.get(card.number) is some(watch) {
        watch.follow_own_change(card.before, card.after)
      }
    }
  }

  fn take_card_as_read(number: Int) {
    @cards.swap_remove(number)
    record.restart()
  }

  fn take_line_up_as_read() {
    @line_up = Watch {}
    record.restart()
  }
}

// ## Return

// Return watches two things, which come on the screen at different times. The first is the entry,
// from when its button is drawn. No other Accept or Return on its screen changes the entry itself.
pub helper watching_entry(entry: Entry) {
  var watch = Watch<Entry> {}

  // The server refuses, as for an Accept. What's sent as seen also says which entry is meant, so it
  // can't be empty, and is an earlier version instead.
  pub live seen = @watch.versions.first_where(it => it != entry) else entry

  task record {
    restart on entry

    @watch.add(entry)
  }

  pub fn take_as_read() {
    @watch = Watch {}
    record.restart()
  }
}

// The second is what its camps would hold, which only its dialog shows. `calls.deciding_on` will do
// for that, since there's no other save to confuse it: the dialog waits for any that's on its way,
// and covers the other buttons. It refuses on the page, and ignores a double press by itself.
pub helper returning_with(entry: watching_entry, balances: List<(Text, Balance)>) {
  live decision = calls.deciding_on(balances)

  pub fn send_back(reason: Reason) {
    // allow(unchecked-edit): The watch knows whether a refresh has changed the entry.
    await Server.returning.send_back(Seen.of(entry.seen), @decision.seen, reason) catch e {
      if is_stop(e) { entry.take_as_read() }
      fail e
    }
  }
}
