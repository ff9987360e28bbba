// What the first screen shows until something has been rated.
import ../../share/roles { Role }

pub view FirstSteps(role: Role) {
  <div class="card stack">
    <h2>"The rankings begin with the first review"</h2>
    match role {
      :office => <ol>
        <li><a href="/workshops">"Add the workshops"</a> " that the office works with."</li>
        <li><a href="/people">"Invite the architects"</a> ", and each workshop's head."</li>
        <li>
          <a href="/repairs/new">"Record each repair"</a>
          " as soon as it's finished, so that it can be rated while it's new."
        </li>
      </ol>
      :architect => <p>
        "Once the office has recorded a repair, you'll find it under "
        <a href="/visits">"Visits"</a> "."
      </p>
      :head => <p>
        "When an architect has seen one of your repairs, you can read what they wrote under "
        <a href="/reviews">"Reviews"</a> "."
      </p>
    }
    <p><a class="button" href="/guide">"See a worked example"</a></p>
  </div>
}
