// The pictures for the kinds of trouble.
import icons { Icon }
import ../../share/trouble { Symbol }

pub view SymbolIcon(symbol: Symbol) { <Icon name={drawing(symbol)}/> }

table drawing(symbol: Symbol) -> icons.Drawing {
  :mud     => icons.droplets
  :water   => icons.waves
  :snow    => icons.snowflake
  :tree    => icons.tree_pine
  :rocks   => icons.mountain
  :plants  => icons.sprout
  :works   => icons.construction
  :sign    => icons.signpost
  :animal  => icons.paw_print
  :fire    => icons.flame
  :closed  => icons.ban
  :warning => icons.triangle_alert
}
