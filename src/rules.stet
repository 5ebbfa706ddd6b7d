// What every change has to obey, whichever route made it. Each rule is proved of every route, and
// is also checked before a change is saved. `State.rules` in state.stet calls them all.
//
// Each file in rules/ has one subject. It names its rules, and then defines them in the same order,
// as functions of the State before and after a change. A rule on who may do something names the
// roles for itself, so a slip in access.stet's table can't get past.

part rules/menu
part rules/runs
part rules/starts
part rules/washdowns
part rules/batches
part rules/alerts
part rules/freezers

import server/saved_state { Tx }
import ./access
import ./gate
import ./plans
import ./records { Activity, Alert, Run, Stamp, Start, Washdown, has_nuts }
import ./safety
import ./state { State }
import ./tracing
