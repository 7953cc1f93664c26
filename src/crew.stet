// The routes by which house staff give tokens to visitors and stagehands, and take them back.
import codec
import error
import json { Json }
import server/auth
import server/http { Request, Response, Staff }
import server/verbs { Verbs }
import ./access { CrewRole, HouseWriter }
import ./sheet { Name }
import ./state { CrewMember, database }

pub fn add_routes(edit router: http.Router<Text>) {
  router.read("GET /crew", list)
  router.write("POST /crew", add)
  router.write("POST /crew/:name/token", replace_token)
  router.write("DELETE /crew/:name/token", revoke_token)
}

data NewMember is Json { name: Name, role: CrewRole }
data MemberView is Json { name: Text, role: CrewRole, has_token: Bool }
data CrewView is Json { crew: List<MemberView> }

fn view_of(name: Str, member: CrewMember) -> MemberView {
  MemberView { name, role: member.role, has_token: member.token_hash is not none }
}

fn list(_: Staff<Text>, request: Request) -> CrewView {
  database.read(request, current => {
    CrewView { crew: current.crew.all().to_list().map(((name, member)) => view_of(name, member)) }
  })
}

fn add(staff: HouseWriter, request: Request, new: NewMember) -> Response {
  token = auth.new_token()
  response = database.write(request, staff.caller, (current, tx) => {
    access.require_house(tx)
    if current.crew.has(new.name) {
      fail error.conflict("that name is in use", code: "name_taken")
    }

    member = CrewMember { role: new.role, token_hash: codec.hex(token.hash) }
    current.crew.insert(new.name, member)
    http.json_of(201, view_of(new.name, member))
  })

  response.with_token("token", token)
}

fn replace_token(staff: HouseWriter, request: Request, name: Name) -> Response {
  token = auth.new_token()
  response = database.write(request, staff.caller, (current, tx) => {
    access.require_house(tx)
    var member = error.found(current.crew.get(name))
    member.token_hash = codec.hex(token.hash)
    current.crew.put(name, member)
    http.json_of(200, view_of(name, member))
  })

  response.with_token("token", token)
}

// The member's row stays, so that their name, and with it their fixtures, can't pass to a stranger.
fn revoke_token(staff: HouseWriter, request: Request, name: Name) -> Response {
  database.write(request, staff.caller, (current, tx) => {
    access.require_house(tx)
    tx.allow_when_full()
    if not current.crew.update(name, member => { member.token_hash = none }) {
      fail error.not_found()
    }

    http.empty(204)
  })
}
