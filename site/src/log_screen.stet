// The log of every count and load.
import icons { Icon }
import ../../src/entry_log
import ./entry_table { EntryTable }
import ./layout { Shell }

view LogScreen() at "/counts" in Shell {
  live all_entries = await Server.entry_log.list()

  <title>"Counts and loads"</title>
  <header>
    <hgroup>
      <h1>"Counts and loads"</h1>
      <p>
        "Each camp uses its accepted count with the latest counting date, but none from before it was packed up. Accepted loads with a later date are added or taken off."
      </p>
    </hgroup>
    <a class="button" href="/hand-in/load"><Icon name={icons.plus}/>"Hand in a load"</a>
    <a class="button primary" href="/hand-in"><Icon name={icons.plus}/>"Hand in a count"</a>
  </header>
  <EntryTable listed={@all_entries} has_toolbar={true}/>
}
