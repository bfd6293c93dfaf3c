// Uploads, and who may see what of them. An upload's point and its file are private to this module
// and its two parts, so no route can get at either without asking a Viewer. permissions.stet says
// who may change one.
part access/upload, access/viewing

import codec
import error
import sha256
import server/attachments
import server/http
import server/store
import ./geo { Location, Point, Square }
import ./hours { SeenAt }
import ./outings { Cell, OutingId }
import ./species
import ./state { moderator_role, State }
