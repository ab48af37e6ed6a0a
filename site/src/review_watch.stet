// Keeps track of what other people have changed on the Review screen, which the quartermaster may
// not have read. `calls.deciding_on` won't do here, since it forgets a change after ten minutes,
// and takes whatever comes with a save for the person's own doing.
import calls { CallError }
import ../../src/accepting { Redrawn }
import ../../src/counts { Entry }
import ../../src/forecasts { CampForecast, Pending }

// The versions of something that the screen has shown, starting with the one that's taken as read.
type Versions<T> { list: List<T> = [] }

fn Versions.add<T: Equal + Copy + Owned>(edit self, shown: T) {
  if @list.last() != shown { @list.push(shown) }
}

// The quartermaster's own change moves on what's taken as read, but only if it began from there.
// It may have been drawn already.
fn Versions.follow_own_change<T: Equal + Copy + Owned>(edit self, before: T, after: T) {
  if @list.first() != before { return }
  if @list.get(1) == after { @list.remove(0) } else { @list[0] = after }
}

fn Versions.has_changed<T: Equal>(self, shown: T) -> Bool { @list.any(it => it != shown) }

// A stop tells the quartermaster of every change so far, which any other failure doesn't.
pub fn is_stop(error: CallError) -> Bool { error.code == "changed_elsewhere" }

pub fn numbers_of(cards: [Pending]) -> List<Int> { cards.map(it => it.entry.number) }

pub fn offers_accept_all(queue: [Pending]) -> Bool { queue.size >= 2 }

pub helper watching(queue: List<Pending>) {
  var cards = Map<Int, Versions<List<CampForecast>>>()  // by number

  // Which cards there are. That's watched from when Accept all first shows, until one goes through.
  live numbers = numbers_of(queue)
  var line_ups: Versions<List<Int>>? = none

  task record {
    restart on queue

    if @line_ups is none and offers_accept_all(queue) { @line_ups = Versions {} }
    if edit @line_ups is some(versions) { versions.add(@numbers) }

    waiting = Set.of(@numbers)
    @cards.retain((number, _) => waiting.has(number))
    for card in queue {
      @cards.get_or_insert(card.entry.number, Versions {}).add(card.at_camps)
    }
  }

  pub fn has_card_changed(card: Pending) -> Bool {
    @cards.get(card.entry.number) is some(versions) and versions.has_changed(card.at_camps)
  }

  pub fn take_card_as_read(number: Int) {
    @cards.swap_remove(number)
    record.restart()
  }

  pub fn has_line_up_changed() -> Bool {
    @line_ups is some(versions) and versions.has_changed(@numbers)
  }

  pub fn take_line_up_as_read() {
    @line_ups = Versions {}
    record.restart()
  }

  // For an Accept or a Return of one card.
  pub fn note_own_review(number: Int, redrawn: [Redrawn] = []) {
    follow_cards(redrawn)
    if edit @line_ups is some(versions) and copy versions.list.first() is some(before) {
      versions.follow_own_change(before, before.filter(it => it != number))
    }
  }

  pub fn note_own_accept_all(redrawn: [Redrawn]) {
    follow_cards(redrawn)
    @line_ups = none
    record.restart()
  }

  fn follow_cards(redrawn: [Redrawn]) {
    for card in redrawn {
      if edit @cards.get(card.number) is some(versions) {
        versions.follow_own_change(card.before, card.after)
      }
    }
  }
}

// For an entry's Return button. No other Accept or Return on its screen changes the entry itself.
pub helper watching_entry(entry: Entry) {
  var versions = Versions<Entry> {}

  // If it has changed, this is an earlier version, which the server will refuse.
  pub live as_read = @versions.list.first_where(it => it != entry) else entry

  task record {
    restart on entry

    @versions.add(entry)
  }

  pub fn take_as_read() {
    @versions = Versions {}
    record.restart()
  }
}
