// The kinds of trouble, and how long each lasts.
import ../../src/account
import ../../src/kinds
import ./layout { Layout }

view KindsScreen() at "/" in Layout {
  live name = await Server.account.my_name()
  live listed = await Server.kinds.list()

  <header>
    <h1>"Kinds of trouble"</h1>
    <a href="/account">{@name}</a>
    <button on.click={Server.sign_out("/")}>"Sign out"</button>
  </header>
  <ul class="list">
    for kind in @listed {
      <li>"{kind.details.name}: {kind.details.lifetime.in_words()}"</li>
    }
  </ul>
}
