// The terms that the claims use, with a part for each topic. None of this is compiled, and it calls
// none of the code that it judges.

part rules/requests
part rules/dates
part rules/wear
part rules/layouts
part rules/periods
part rules/milestones
part rules/buying

import time { Date }
import ./inputs { Buying, DateKind, Interval, Position, Request, Unit, Wear }
import ./outputs { Milestone, Period, Purchase, Removal, Swap }
