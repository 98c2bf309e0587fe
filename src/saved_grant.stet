// A grant as it's saved. The checks, the lists and the cache all read it in this shape. An answer
// goes by `clearance.Grant`, which has its schedule's windows as well as the name.
import sql { Row }
import ./dates { Period }

// This has to have every column but the badge, since a transfer moves a grant by saving it again.
pub data SavedGrant is Row { id: Int, zone: Text, schedule: Text?, period: Period }
