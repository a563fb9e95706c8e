// All the trouble that stands, in one table. Filtered to what won't fade, it's a work party's list.
import ../../src/account
import ../../src/conditions
import ./layout { Layout }
import ./spots
import ./tick_off { TickOffDialog, ticking_off }
import ./trouble_table { TroubleTable }

view TroubleScreen() at "/trouble" in Layout {
  live viewer = await Server.account.viewer()
  live walks = await Server.conditions.all_walks()
  live listed = spots.on_walks(@walks)
  live ticking = ticking_off(spot => @listed.has(spot.id))

  <title>"Trouble"</title>
  <header>
    <hgroup>
      <h1>"Trouble on the trails"</h1>
      <p>
        "Everything that stands right now. What doesn't fade is waiting for someone to deal with it."
      </p>
    </hgroup>
  </header>
  <TroubleTable listed={@listed} is_signed_in={@viewer is not none} ticking={@ticking}/>

  // This isn't in its row, which may go while it's open.
  <TickOffDialog ticking={@ticking}/>
}
