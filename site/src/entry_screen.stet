// One count or load.
import icons { Icon }
import widgets/dialog
import ../../src/account
import ../../src/entry_log
import ../../src/handing_in
import ./entry_card { EntryCard }
import ./entry_table { standing_of }
import ./layout { Shell }
import ./return_button { ReturnButton }
import ./wording

view EntryScreen(number: Int) at "/counts/{number}" in Shell {
  live me = await Server.account.me()
  live entry = await Server.entry_log.one(number)
  live title = wording.title(@entry.tally.kind, number)

  <title>{@title}</title>
  <div class="stack sheet">
    <div class="row">
      <h1>{@title}</h1>
      <a
        class="button end"
        href={if @entry.tally.is_load() { "/hand-in/load" } else { "/hand-in" }}
      >
        <Icon name={icons.plus}/>"Hand in another"
      </a>
    </div>
    <EntryCard entry={@entry}>
      match standing_of(@entry) {
        :superseded => <p class="alert">
          "This isn't used, since {@entry.camp} has a newer accepted count."
        </p>
        :before_packing_up => <p class="alert">
          "This isn't used, since {@entry.camp} was packed up after this count."
        </p>
        else => {}
      }
      <div class="row tight">
        if @me.is_quartermaster and @entry.status is :waiting {
          <a class="button" href="/review">"Review it"</a>
        }
        if @me.is_quartermaster and @entry.status is :accepted { <ReturnButton entry={@entry}/> }
        if @entry.may_take_back {
          <AuthorButtons number={number} noun={@entry.tally.noun()}/>
        }
      </div>
    </EntryCard>
  </div>
}

view AuthorButtons(number: Int, noun: Str) {
  fn withdraw() {
    detail = "It will stay in the log, but can't be accepted."
    if await dialog.confirm(
      "Withdraw this {noun}?",
      detail: detail,
      accept: "Withdraw it",
      is_destructive: true,
    ) {
      await Server.handing_in.withdraw(number)
    }
  }

  <a class="button" href="/counts/{number}/correct">"Correct"</a>
  <button class="ghost" on.click={await withdraw()}>"Withdraw"</button>
}
