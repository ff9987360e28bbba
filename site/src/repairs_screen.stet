// Every repair that the user may see.
import icons { Icon }
import ../../src/account
import ../../src/repairs
import ./layout { Shell }
import ./quarter_forms { RenameQuarterDialog }
import ./repairs_table { RepairsTable }

view RepairsScreen() at "/repairs" in Shell {
  live me = await Server.account.me()
  live listed = await Server.repairs.list()
  var is_renaming = false

  <title>"Repairs"</title>
  <header>
    <hgroup><h1>"Repairs"</h1><p>"What was mended, by whom, and how it has held up."</p></hgroup>
    if @me.role == :office {
      <div class="row">
        <a class="button primary" href="/repairs/new"><Icon name={icons.plus}/>"Record a repair"</a>
        <button class="ghost" on.click={@is_renaming = true}>"Rename a quarter"</button>
      </div>
    }
  </header>
  <RepairsTable listed={@listed} shows_workshop={@me.role != :head}/>
  if @is_renaming { <RenameQuarterDialog on.close={@is_renaming = false}/> }
}
