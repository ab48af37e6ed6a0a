// The button that accepts every card on the Review screen, and the question that it asks first.
import icons { Icon }
import widgets/dialog
import widgets/toasts
import ../../share/supplies { Balance }
import ../../src/accepting
import ../../src/accepting_all { BatchForecast }
import ../../src/camps { Camp }
import ../../src/forecasts { Pending }
import ./entry_card { WouldHold }
import ./form_parts { FormButtons }
import ./review_stops { accepting_from, numbers_of }
import ./wording

// All of this is from when the question was asked, so the question doesn't shift as it's read.
data Question { cards: List<Pending>, forecast: BatchForecast }

pub view AcceptAllButton(queue: List<Pending>, stops: accepting_from) {
  var is_pressed = false
  var asked: Question? = none

  // A card whose own Accept is on its way is about to go, so the question waits for that.
  task ask {
    run while @is_pressed and Server.accepting.accept.pending.is_empty()

    cards = copy queue
    forecast = await Server.accepting_all.if_all_accepted(numbers_of(cards)) catch e {
      @is_pressed = false
      fail e
    }

    @asked = Question { cards, forecast }
    @is_pressed = false
  }

  // The dialog closes first, so that if this is stopped, the cards can be read again.
  action accept(question: Question) {
    skip if running

    @asked = none
    await stops.accept_all(numbers_of(question.cards), question.forecast.after)
    toasts.show("All {question.cards.size.with_commas()} were accepted.", kind: :success)
  }

  <button disabled={accept.running} aria-busy={@is_pressed} on.click={@is_pressed = true}>
    <Icon name={icons.check_check}/>"Accept all"
  </button>
  if @asked is some(question) {
    <QuestionDialog question={question} on.yes={accept(question)} on.close={@asked = none}/>
  }
}

view QuestionDialog(question: Question, on.yes, on.close) {
  live loads = question.cards.count(it => it.entry.tally.is_load())
  live title = "Accept {wording.counts_and_loads(question.cards.size - @loads, @loads)}?"
  live after = question.forecast.after
  live has_warning = @after.camps.any(it => it.balance.is_short()) or not @after.same_day.is_empty()

  <dialog.AlertDialog aria-label={@title} on.close={on.close()}>
    <form on.submit={on.yes()}>
      // A dialog scrolls to whatever gets the focus, which would otherwise be Cancel, at the end.
      <h2 tabindex="-1" autofocus>{@title}</h2>
      <div class="forecast" class.amber={@has_warning}>
        <ul class="holdings">
          for camp in @after.camps {
            <WouldHold name={camp.details.name} balance={camp.balance}/>
          }
        </ul>
        for camp in @after.camps {
          if tie_at(camp, question.cards) is some(tie) { <p>{tie}</p> }
          count = camp.in_use else continue
          for pair in @after.same_day if pair.camp_id == camp.id key pair.load {
            <p>{wording.warning_of_same_day(camp.details.name, count.date, pair.load)}</p>
          }
        }
        if question.forecast.days is some((now, then)) {
          <strong>{wording.days_forecast(now, then)}</strong>
        }
      </div>
      <FormButtons accept="Accept them all" on.cancel={on.close()}/>
    </form>
  </dialog.AlertDialog>
}

// A card only tells of a tie with the count in use, and not of one with another waiting count.
fn tie_at(camp: Camp, cards: [Pending]) -> Text? {
  used = try camp.in_use
  tied = cards.count(it => {
    tally = it.entry.tally
    not tally.is_load()
      and tally.camp_id == camp.id
      and tally.date == used.date
      and it.at_camps[0].would_be_used
  })

  if tied < 2 { return none }
  (day, stock) = (wording.day(used.date), wording.brief_amounts(Balance.of(used.stock)))
  "{camp.details.name} has more than one count from {day}, and would use the last to be handed in "
    + "({stock}). A correction keeps its count's place."
}
