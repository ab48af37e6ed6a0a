// Keeps track of what other people have changed on the Review screen, which the quartermaster may
// not have read. `calls.deciding_on` won't do here, since it forgets a change after ten minutes,
// and takes whatever comes with a save for the person's own doing.
import calls { CallError }
import ../../src/counts { Entry }
import ../../src/reviewing { Effect, Pending, Redrawn }

// The versions of something that the screen has shown, starting with the one that's taken as read.
type Versions<T> { list: List<T> = [] }

fn Versions.add<T: Equal + Copy + Owned>(edit self, shown: T) {
  if @list.last() != shown { @list.push(shown) }
}

// The quartermaster's own change moves on what's taken as read, but only if it began from there.
// It may have been drawn already.
fn Versions.follow_own_change<T: Equal + Copy + Owned>(edit self, before: T, after: T) {
  if @list.first() != before { return }
  if @list.get(1) == after { @list.remove(0) } else { @list[0] = after }
}

fn Versions.has_changed<T: Equal>(self, shown: T) -> Bool { @list.any(it => it != shown) }

// A stop tells the quartermaster of every change so far, which any other failure doesn't.
pub fn is_stop(error: CallError) -> Bool { error.code == "changed_elsewhere" }

pub helper watching(queue: List<Pending>) {
  var cards = Map<Int, Versions<List<Effect>>>()  // by number

  task record {
    restart on queue

    waiting = Set.of(queue.map(it => it.entry.number))
    @cards.retain((number, _) => waiting.has(number))
    for card in queue {
      @cards.get_or_insert(card.entry.number, Versions {}).add(card.effects)
    }
  }

  pub fn has_card_changed(card: Pending) -> Bool {
    @cards.get(card.entry.number) is some(versions) and versions.has_changed(card.effects)
  }

  pub fn take_card_as_read(number: Int) {
    @cards.swap_remove(number)
    record.restart()
  }

  pub fn note_own_accept(redrawn: [Redrawn]) {
    for card in redrawn {
      if edit @cards.get(card.number) is some(versions) {
        versions.follow_own_change(card.before, card.after)
      }
    }
  }
}

// For an entry's Return button. No other Accept or Return on its screen changes the entry itself.
pub helper watching_entry(entry: Entry) {
  var versions = Versions<Entry> {}

  // If it has changed, this is an earlier version, which the server will refuse.
  pub live as_read = @versions.list.first_where(it => it != entry) else entry

  task record {
    restart on entry

    @versions.add(entry)
  }

  pub fn take_as_read() {
    @versions = Versions {}
    record.restart()
  }
}
