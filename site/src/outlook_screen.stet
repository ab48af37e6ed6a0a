// The first screen.
import ./layout { Shell }

view OutlookScreen() at "/" in Shell {
  <title>"Outlook"</title>
  <h1>"Outlook"</h1>
  <p><a href="/camps">"Start by recording the camps."</a></p>
}
