// Which birds are sensitive. A listing has a name and some seasons, species/sensitivity.stet says
// which birds it protects, and species/matcher.stet finds that out quickly.
part species/names, species/seasons, species/sensitivity, species/matcher

import json { Json }
import time
import unicode
import server/store
import ./hours { Hour }
