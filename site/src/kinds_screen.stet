// The kinds of trouble, and how long each lasts.
import ../../src/account
import ../../src/kinds
import ./layout { Layout }

view KindsScreen() at "/" in Layout {
  live listed = await Server.kinds.list()

  <h1>"Kinds of trouble"</h1>
  <ul class="list">
    for kind in @listed {
      <li>"{kind.details.name}: {kind.details.lifetime.in_words()}"</li>
    }
  </ul>
}
